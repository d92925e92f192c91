<svg xmlns="http://www.w3.org/2000/svg" viewBox="0 0 32 32">
  <path d="M19 8H6a5 5 0 0 0-5 5v6a5 5 0 0 0 5 5h13z" fill="#74aef2"/>
  <path d="M19 8h7a5 5 0 0 1 5 5v6a5 5 0 0 1-5 5h-7z" fill="#f79d5c"/>
  <rect x="16" y="2" width="6" height="28" rx="3" fill="#1f1b16" stroke="#fff" stroke-width="1.5"/>
</svg>
