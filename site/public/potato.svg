<svg xmlns="http://www.w3.org/2000/svg" viewBox="0 0 32 32">
  <path d="M16 10 2 21q14 10 28 0z" fill="#f6c343"/>
  <path d="M1 20q15 10 30 0q-3 11-15 11T1 20z" fill="#66717d"/>
  <ellipse cx="16" cy="10" rx="10" ry="7.5" fill="#c99655" stroke="#4a2c17" stroke-width="1.5"/>
</svg>
