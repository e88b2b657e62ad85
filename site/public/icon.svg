<svg xmlns="http://www.w3.org/2000/svg" viewBox="0 0 32 32">
  <rect width="32" height="32" rx="7" fill="#10203a"/>
  <path d="M5 12h15l7 8H12z" fill="#f0a81c" opacity=".55"/>
  <rect x="5" y="7" width="15" height="6" rx="1.5" fill="#74a9ff"/>
  <rect x="12" y="19" width="15" height="6" rx="1.5" fill="#fff"/>
</svg>
