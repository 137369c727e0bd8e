<svg xmlns="http://www.w3.org/2000/svg" viewBox="-16 -16 32 32">
  <path d="M0-16L14-8V8L0 16L-14 8V-8Z" fill="#c6e6b4"/>
  <circle cy="-6" r="4.5" fill="#1d1719"/>
  <circle cy="2" r="8.5" fill="#ec2f27"/>
  <path d="M0-6V10" stroke="#1d1719"/>
  <path d="M-4 0h0M4 0h0M-3.5 5.5h0M3.5 5.5h0" stroke="#1d1719" stroke-width="3.2" stroke-linecap="round"/>
</svg>
