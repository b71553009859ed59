<svg xmlns="http://www.w3.org/2000/svg" viewBox="0 0 32 32" fill="none" stroke-linecap="round">
  <circle cx="16" cy="16" r="15" fill="#f8e8c2" stroke="#c99650" stroke-width="2"/>
  <path d="M11 11v1M21 11v1" stroke="#e5372a" stroke-width="6"/>
  <path d="M9 20q7 7 14 0" stroke="#55a834" stroke-width="4"/>
</svg>
