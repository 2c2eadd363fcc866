<svg xmlns="http://www.w3.org/2000/svg" viewBox="0 0 32 32">
  <path d="M16 3L30 28H2Z" fill="#fffdf8" stroke="#1f5f6b" stroke-width="2.5" stroke-linejoin="round"/>
  <circle cx="17" cy="20" r="5" fill="#d9920b"/>
</svg>
