<svg xmlns="http://www.w3.org/2000/svg" viewBox="-6 -1 32 32">
  <ellipse fill="#a8457c" rx="6" ry="2.6" transform="translate(6.5 5) rotate(42)"/>
  <ellipse fill="#efb04a" rx="6" ry="2.6" transform="translate(13.5 9) rotate(-42)"/>
  <ellipse fill="#a8457c" rx="6" ry="2.6" transform="translate(6.5 13) rotate(42)"/>
  <ellipse fill="#efb04a" rx="6" ry="2.6" transform="translate(13.5 17) rotate(-42)"/>
  <ellipse fill="#a8457c" rx="6" ry="2.6" transform="translate(6.5 21) rotate(42)"/>
  <ellipse fill="#efb04a" rx="6" ry="2.6" transform="translate(13.5 25) rotate(-42)"/>
</svg>
