<svg xmlns="http://www.w3.org/2000/svg" viewBox="0 0 32 32">
  <path d="M3 15C4 4 28 4 29 15Z" fill="#e0a04a"/>
  <path d="M1 14H31C31 23 26 28 21 29H11C6 28 1 23 1 14Z" fill="#2563a0"/>
  <path d="M2 18H30L28.5 22H3.5Z" fill="#fffaf0"/>
</svg>
