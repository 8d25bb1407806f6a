<svg xmlns="http://www.w3.org/2000/svg" viewBox="0 0 32 32">
  <circle cx="16" cy="16" r="16" fill="#c9372d"/>
  <path fill="#fffaf0" d="M5 15C4 7 13 3 19 6c6 0 10 7 7 12 0 7-8 11-13 8-5 0-9-6-8-11"/>
  <circle cx="16" cy="16" r="5.5" fill="#ffb81f"/>
</svg>
