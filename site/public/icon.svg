<svg xmlns="http://www.w3.org/2000/svg" viewBox="0 0 29 29">
  <rect x="0" y="0" width="9" height="9" rx="2" fill="#fff0a0"/>
  <rect x="10" y="0" width="9" height="9" rx="2" fill="#ffcf94"/>
  <rect x="20" y="0" width="9" height="9" rx="2" fill="#ffa9ab"/>
  <rect x="0" y="10" width="9" height="9" rx="2" fill="#ffcf94"/>
  <rect x="10" y="10" width="9" height="9" rx="2" fill="#ffa9ab"/>
  <rect x="20" y="10" width="9" height="9" rx="2" fill="#ee99cf"/>
  <rect x="0" y="20" width="9" height="9" rx="2" fill="#ffa9ab"/>
  <rect x="10" y="20" width="9" height="9" rx="2" fill="#ee99cf"/>
  <rect x="20" y="20" width="9" height="9" rx="2" fill="#ab92ea"/>
</svg>
