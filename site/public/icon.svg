<svg xmlns="http://www.w3.org/2000/svg" viewBox="0 0 32 32">
  <rect x="12.5" y="0.5" width="7" height="4" rx="1.2" fill="#8f7130"/>
  <circle cx="16" cy="17.5" r="13" fill="#fbf6e9" stroke="#c9975a" stroke-width="2.5"/>
  <path d="M16 26v-9m0 7q-4 0-5.5-3.5M16 24q4 0 5.5-3.5" fill="none" stroke="#5f8355" stroke-width="2" stroke-linecap="round"/>
  <circle cx="16" cy="13.5" r="4.5" fill="#b83040"/>
</svg>
