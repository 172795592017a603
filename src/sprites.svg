<defs>
  <g id="rock_round" stroke="#4a4843" stroke-width="3" stroke-linejoin="round">
    <path d="M6 72 12 36 34 10 66 8 88 32 95 70 80 92 22 93Z" fill="#8b8880"/>
    <path d="M15 38 35 13 65 11 72 34 44 52Z" fill="#b5b1a7" stroke="none"/>
    <path d="M72 34 86 34 92 70 78 90 58 90Z" fill="#716e67" stroke="none"/>
    <path d="M44 52 38 68 45 77" fill="none" stroke-linecap="round"/>
  </g>
  <g id="rock_pair" stroke="#4a4843" stroke-width="3" stroke-linejoin="round">
    <path d="M6 62 14 24 44 6 78 16 91 50 78 86 20 90Z" fill="#8b8880"/>
    <path d="M17 26 44 9 75 18 54 40 14 48Z" fill="#b5b1a7" stroke="none"/>
    <path d="M48 80 58 58 82 54 95 72 90 93 56 94Z" fill="#7c7971"/>
    <path d="M54 74 60 61 81 57 86 66Z" fill="#a8a49a" stroke="none"/>
  </g>
  <g id="rock_peak" stroke="#4a4843" stroke-width="3" stroke-linejoin="round">
    <path d="M6 82 9 44 24 34 36 10 62 6 86 24 95 78 84 93 18 93Z" fill="#8b8880"/>
    <path d="M27 35 38 13 61 9 82 25 56 44Z" fill="#b5b1a7" stroke="none"/>
    <path d="M56 44 84 26 92 78 82 90 64 90Z" fill="#716e67" stroke="none"/>
    <path d="M24 34 32 56 26 68" fill="none" stroke-linecap="round"/>
  </g>
  <path id="ripple" d="M26 50q8-9 16 0t16 0 16 0" fill="none" stroke="#e6f5fb" stroke-width="4" stroke-linecap="round"/>
  <path id="tuft" d="M18 86 13 76M24 86V72M30 86 35 76" stroke="#9cc27a" stroke-width="3" stroke-linecap="round"/>
  <g id="bison" stroke="#2e1c10" stroke-width="1.5" stroke-linejoin="round" stroke-linecap="round">
    <path d="M6 16q-5 3-4 11" fill="none" stroke-width="2"/>
    <path d="M5 20q0-9 10-9l15-2v22H15l-2 9H7Z" fill="#b0733c"/>
    <path d="M23 11q5-12 15-10 8 2 10 10l-4 19-5 3-1 7h-7l-1-7q-9-7-7-22Z" fill="#744523"/>
    <path d="M42 16q3-8 11-5 6 4 6 15 0 4-5 4l-3 6-4-6q-7-5-5-14Z" fill="#4f2e17"/>
    <path d="M48 17q-8-3-3-12 1 6 6 8Z" fill="#fff6df" stroke-width="1"/>
    <circle cx="53" cy="20" r="1.6" fill="#fff" stroke="none"/>
  </g>
  <g id="herd">
    <use href="#bison" transform="translate(36 4)"/>
    <use href="#bison" transform="translate(3 46) scale(1.15)"/>
    <use href="#bison" transform="translate(38 20) scale(-.58 .58)"/>
  </g>
  <g id="herder" stroke="#3a2416" stroke-width="3" stroke-linejoin="round" stroke-linecap="round">
    <rect x="4" y="4" width="92" height="92" rx="20" fill="#c8402f" stroke="#7d2015"/>
    <path d="M22 94q1-27 28-27t28 27Z" fill="#fff6df"/>
    <circle cx="50" cy="52" r="19" fill="#e9b486"/>
    <path d="M33 35q1-22 17-22t17 22Z" fill="#f1d58a"/>
    <ellipse cx="50" cy="36" rx="33" ry="6" fill="#f1d58a"/>
    <path d="M43 51v1M57 51v1M44 60q6 5 12 0" fill="none"/>
  </g>
</defs>
