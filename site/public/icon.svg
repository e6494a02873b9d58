<svg xmlns="http://www.w3.org/2000/svg" viewBox="-16 -16 32 32">
  <circle cx="0.0" cy="11.5" r="4" fill="#ffd23f"/>
  <circle cx="7.4" cy="8.8" r="4" fill="#b366ff"/>
  <circle cx="11.3" cy="2.0" r="4" fill="#25e08a"/>
  <circle cx="10.0" cy="-5.7" r="4" fill="#ffd23f"/>
  <circle cx="3.9" cy="-10.8" r="4" fill="#b366ff"/>
  <circle cx="-3.9" cy="-10.8" r="4" fill="#25e08a"/>
  <circle cx="-10.0" cy="-5.8" r="4" fill="#ffd23f"/>
  <circle cx="-11.3" cy="2.0" r="4" fill="#b366ff"/>
  <circle cx="-7.4" cy="8.8" r="4" fill="#25e08a"/>
</svg>
