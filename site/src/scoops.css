.scoops {
  display: flex;
  gap: 3px;
}

label {
  position: relative;
  display: grid;
  flex: 1 1 0;
  grid-template-columns: minmax(0, 1fr);
  min-width: 0;
  margin: 0;
}

/* The radio button is clear, and lies over its heap. */
input {
  position: absolute;
  inset: 0;
  z-index: 1;
  width: 100%;
  height: 100%;
  margin: 0;
  opacity: 0;
  cursor: pointer;
}

span {
  display: grid;
  place-items: end center;
  height: 2.2rem;
  padding-bottom: 0.15rem;
  border: 1.5px dashed #cdb994;
  border-radius: 50% 50% 18% 18% / 82% 82% 18% 18%;
  color: var(--faded-ink);
  font-size: 0.8rem;
  transition: background 0.15s;
}

label:hover span { border-color: var(--tone, var(--ink)); }

.taken span {
  border: 1.5px solid #0002;
  background: var(--food);
  color: var(--ink);
}

input:checked + span {
  border: 2.5px solid var(--tone, var(--ink));
  font-size: 1rem;
  font-weight: 800;
}

input:focus-visible + span { outline: 2px solid var(--ink); outline-offset: 2px; }
input:disabled { cursor: default; opacity: 0; }
