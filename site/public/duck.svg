<svg xmlns="http://www.w3.org/2000/svg" viewBox="-28 -45 60 60" stroke="#4a4038" stroke-width="2">
  <path d="M-25-18Q-17-14-10-17C2-21 20-18 19-6 18 4 4 3-4 3-19 3-24-7-25-18Z" fill="#fcf4e0"/>
  <ellipse cx="24" cy="-25" rx="6" ry="3" fill="#f8b83c"/>
  <circle cx="12" cy="-26" r="10" fill="#0a8a96"/>
</svg>
