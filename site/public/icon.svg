<svg xmlns="http://www.w3.org/2000/svg" viewBox="0 0 64 64">
  <path d="M32 6 59 56H5Z" fill="#bdd487" stroke="#7b5434" stroke-width="6" stroke-linejoin="round"/>
  <circle cx="32" cy="39" r="11" fill="#e8493a"/>
</svg>
