<svg xmlns="http://www.w3.org/2000/svg" viewBox="0 0 32 32">
  <rect x="5" y="2" width="22" height="28" rx="3" fill="#a8432d"/>
  <path d="M10 2v28M15 10h8M15 15h8" stroke="#fff" stroke-width="2"/>
</svg>
