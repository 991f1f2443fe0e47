.stack { --gap: 0.5rem; }
ol { display: grid; gap: 0.3rem; margin: 0; padding-left: 1.3rem; }
li { margin: 0; }
h2:focus { outline: none; }
h3 { font-size: 1.15rem; }
