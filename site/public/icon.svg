<svg xmlns="http://www.w3.org/2000/svg" viewBox="0 0 30 30">
  <path d="M0 4H30V20a5 5 0 0 1-10 0a5 5 0 0 1-10 0a5 5 0 0 1-10 0Z" fill="#d23c30"/>
  <path d="M10 4H20V20a5 5 0 0 1-10 0Z" fill="#f8efdc"/>
</svg>
