<svg xmlns="http://www.w3.org/2000/svg" viewBox="0 0 32 32">
  <rect x="1" y="6" width="30" height="19" rx="5" fill="#f3e3bb"/>
  <path d="M1 16h30v9H1z" fill="#22b3a4"/>
  <path d="M5 9h6v5H5zm8 0h6v5h-6zm8 0h7v5h-7z" fill="#34506b"/>
  <g fill="#24242b"><circle cx="8" cy="25" r="4"/><circle cx="24" cy="25" r="4"/></g>
</svg>
