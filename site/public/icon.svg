<svg xmlns="http://www.w3.org/2000/svg" viewBox="0 0 64 64">
  <circle cx="32" cy="32" r="28" fill="none" stroke="#f08c2a" stroke-width="8" stroke-dasharray="3 8"/>
  <circle cx="32" cy="32" r="26" fill="#ffc53d"/>
  <path d="M7 39q25-9 50 0a26 26 0 0 1-50 0" fill="#fff6dc"/>
  <path d="M22 26h0M42 26h0" stroke="#fff" stroke-width="15" stroke-linecap="round"/>
  <path d="M23 26h0M43 26h0" stroke="#23194a" stroke-width="8" stroke-linecap="round"/>
  <circle cx="32" cy="41" r="4" fill="#a8323e"/>
</svg>
