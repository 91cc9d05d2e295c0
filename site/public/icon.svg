<svg xmlns="http://www.w3.org/2000/svg" viewBox="0 0 32 32">
  <path d="M16 2 30 12 25 29H7L2 12Z" fill="#efe2c2" stroke="#b98f3c" stroke-width="3" stroke-linejoin="round"/>
  <circle cx="16" cy="17" r="5" fill="#17110d" stroke="#b98f3c" stroke-width="3"/>
</svg>
