<svg xmlns="http://www.w3.org/2000/svg" viewBox="0 0 9 9">
  <rect width="9" height="9" rx="1.5" fill="#5fa990"/>
  <path d="M4 1h1v1h2v1h1v1H1V3h1V2h2z" fill="#74442c"/>
  <path d="M2 4h5v2H6v1H5v1H4V7H3V6H2z" fill="#f7a262"/>
</svg>
