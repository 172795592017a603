<svg xmlns="http://www.w3.org/2000/svg" width="210mm" height="297mm" viewBox="0 0 840 1188" font-family="Helvetica, Arial, sans-serif" fill="#26361f">
<title>The Widest Pen: Key</title>
<defs>
  <g id="rock_round" stroke="#4a4843" stroke-width="3" stroke-linejoin="round">
    <path d="M6 72 12 36 34 10 66 8 88 32 95 70 80 92 22 93Z" fill="#8b8880"/>
    <path d="M15 38 35 13 65 11 72 34 44 52Z" fill="#b5b1a7" stroke="none"/>
    <path d="M72 34 86 34 92 70 78 90 58 90Z" fill="#716e67" stroke="none"/>
    <path d="M44 52 38 68 45 77" fill="none" stroke-linecap="round"/>
  </g>
  <g id="rock_pair" stroke="#4a4843" stroke-width="3" stroke-linejoin="round">
    <path d="M6 62 14 24 44 6 78 16 91 50 78 86 20 90Z" fill="#8b8880"/>
    <path d="M17 26 44 9 75 18 54 40 14 48Z" fill="#b5b1a7" stroke="none"/>
    <path d="M48 80 58 58 82 54 95 72 90 93 56 94Z" fill="#7c7971"/>
    <path d="M54 74 60 61 81 57 86 66Z" fill="#a8a49a" stroke="none"/>
  </g>
  <g id="rock_peak" stroke="#4a4843" stroke-width="3" stroke-linejoin="round">
    <path d="M6 82 9 44 24 34 36 10 62 6 86 24 95 78 84 93 18 93Z" fill="#8b8880"/>
    <path d="M27 35 38 13 61 9 82 25 56 44Z" fill="#b5b1a7" stroke="none"/>
    <path d="M56 44 84 26 92 78 82 90 64 90Z" fill="#716e67" stroke="none"/>
    <path d="M24 34 32 56 26 68" fill="none" stroke-linecap="round"/>
  </g>
  <path id="ripple" d="M26 50q8-9 16 0t16 0 16 0" fill="none" stroke="#e6f5fb" stroke-width="4" stroke-linecap="round"/>
  <path id="tuft" d="M18 86 13 76M24 86V72M30 86 35 76" stroke="#9cc27a" stroke-width="3" stroke-linecap="round"/>
  <g id="bison" stroke="#2e1c10" stroke-width="1.5" stroke-linejoin="round" stroke-linecap="round">
    <path d="M6 16q-5 3-4 11" fill="none" stroke-width="2"/>
    <path d="M5 20q0-9 10-9l15-2v22H15l-2 9H7Z" fill="#b0733c"/>
    <path d="M23 11q5-12 15-10 8 2 10 10l-4 19-5 3-1 7h-7l-1-7q-9-7-7-22Z" fill="#744523"/>
    <path d="M42 16q3-8 11-5 6 4 6 15 0 4-5 4l-3 6-4-6q-7-5-5-14Z" fill="#4f2e17"/>
    <path d="M48 17q-8-3-3-12 1 6 6 8Z" fill="#fff6df" stroke-width="1"/>
    <circle cx="53" cy="20" r="1.6" fill="#fff" stroke="none"/>
  </g>
  <g id="herd">
    <use href="#bison" transform="translate(36 4)"/>
    <use href="#bison" transform="translate(3 46) scale(1.15)"/>
    <use href="#bison" transform="translate(38 20) scale(-.58 .58)"/>
  </g>
  <g id="herder" stroke="#3a2416" stroke-width="3" stroke-linejoin="round" stroke-linecap="round">
    <rect x="4" y="4" width="92" height="92" rx="20" fill="#c8402f" stroke="#7d2015"/>
    <path d="M22 94q1-27 28-27t28 27Z" fill="#fff6df"/>
    <circle cx="50" cy="52" r="19" fill="#e9b486"/>
    <path d="M33 35q1-22 17-22t17 22Z" fill="#f1d58a"/>
    <ellipse cx="50" cy="36" rx="33" ry="6" fill="#f1d58a"/>
    <path d="M43 51v1M57 51v1M44 60q6 5 12 0" fill="none"/>
  </g>
</defs>

<rect width="840" height="1188" fill="#fff"/>
<text x="420" y="80" font-size="44" font-weight="bold" text-anchor="middle" fill="#2f6b2f">The Widest Pen: Key</text>
<text x="420" y="120" font-size="18" text-anchor="middle">No pen with 4 herders holds more than these 24 squares. The bison stand on number 1.</text>
<g class="map" transform="translate(350 451) scale(0.5500) translate(-500 -400)">
<rect width='1000' height='800' fill='#dff0c4'/>
<g class="pen" fill="#ffc94d"><rect x='500' y='100' width='100' height='100'/><rect x='500' y='200' width='100' height='100'/><rect x='600' y='200' width='100' height='100'/><rect x='500' y='300' width='100' height='100'/><rect x='600' y='300' width='100' height='100'/><rect x='700' y='300' width='100' height='100'/><rect x='200' y='400' width='100' height='100'/><rect x='300' y='400' width='100' height='100'/><rect x='500' y='400' width='100' height='100'/><rect x='600' y='400' width='100' height='100'/><rect x='700' y='400' width='100' height='100'/><rect x='800' y='400' width='100' height='100'/><rect x='300' y='500' width='100' height='100'/><rect x='400' y='500' width='100' height='100'/><rect x='600' y='500' width='100' height='100'/><rect x='700' y='500' width='100' height='100'/><rect x='800' y='500' width='100' height='100'/><rect x='200' y='600' width='100' height='100'/><rect x='300' y='600' width='100' height='100'/><rect x='400' y='600' width='100' height='100'/><rect x='500' y='600' width='100' height='100'/><rect x='600' y='600' width='100' height='100'/><rect x='700' y='600' width='100' height='100'/><rect x='800' y='600' width='100' height='100'/></g>
<g stroke-linejoin="round" fill="#6db8e0">
<path d="M525 25h150v50h-150zM525 25h50v50h-50zM625 25h150v50h-150zM625 25h50v50h-50zM725 25h150v50h-150zM725 25h50v50h-50zM825 25h150v50h-150zM825 25h50v50h-50zM925 25h50v50h-50zM925 25h50v150h-50zM925 125h50v50h-50zM925 125h50v50h-50zM325 225h150v150h-150zM425 225h50v50h-50zM425 225h50v150h-50zM325 325h150v50h-150zM325 325h50v50h-50zM425 325h50v50h-50zM425 325h50v50h-50z" stroke="#2f7aa6" stroke-width="46"/>
<path d="M525 25h150v50h-150zM525 25h50v50h-50zM625 25h150v50h-150zM625 25h50v50h-50zM725 25h150v50h-150zM725 25h50v50h-50zM825 25h150v50h-150zM825 25h50v50h-50zM925 25h50v50h-50zM925 25h50v150h-50zM925 125h50v50h-50zM925 125h50v50h-50zM325 225h150v150h-150zM425 225h50v50h-50zM425 225h50v150h-50zM325 325h150v50h-150zM325 325h50v50h-50zM425 325h50v50h-50zM425 325h50v50h-50z" stroke="#6db8e0" stroke-width="39"/>
</g><g fill="none" stroke="#35502a">
<path d="M100 0v800M200 0v800M300 0v800M400 0v800M500 0v800M600 0v800M700 0v800M800 0v800M900 0v800M0 100h1000M0 200h1000M0 300h1000M0 400h1000M0 500h1000M0 600h1000M0 700h1000" stroke-width="2" opacity=".35"/>
<rect width="1000" height="800" stroke-width="4" stroke-dasharray="15 10"/>
</g><use href='#tuft' x='0' y='0'/>
<use href='#ripple' x='500' y='0'/>
<use href='#ripple' x='600' y='0'/>
<use href='#ripple' x='700' y='0'/>
<use href='#ripple' x='800' y='0'/>
<use href='#ripple' x='900' y='0'/>
<use href='#rock_peak' x='400' y='100'/>
<use href='#tuft' x='500' y='100'/>
<use href='#rock_round' x='600' y='100'/>
<use href='#ripple' x='900' y='100'/>
<use href='#tuft' x='100' y='200'/>
<use href='#tuft' x='200' y='200'/>
<use href='#ripple' x='300' y='200'/>
<use href='#ripple' x='400' y='200'/>
<use href='#rock_peak' x='700' y='200'/>
<use href='#tuft' x='900' y='200'/>
<use href='#tuft' x='0' y='300'/>
<use href='#ripple' x='300' y='300'/>
<use href='#ripple' x='400' y='300'/>
<use href='#tuft' x='600' y='300'/>
<use href='#tuft' x='700' y='300'/>
<use href='#rock_pair' x='800' y='300'/>
<use href='#rock_round' x='400' y='400'/>
<use href='#tuft' x='500' y='400'/>
<use href='#herd' x='600' y='400'/>
<use href='#tuft' x='100' y='500'/>
<use href='#rock_round' x='200' y='500'/>
<use href='#rock_round' x='500' y='500'/>
<use href='#rock_pair' x='900' y='500'/>
<use href='#tuft' x='0' y='600'/>
<use href='#rock_peak' x='100' y='600'/>
<use href='#tuft' x='600' y='600'/>
<use href='#tuft' x='700' y='600'/>
<use href='#rock_peak' x='900' y='600'/>
<use href='#rock_round' x='100' y='700'/>
<use href='#rock_pair' x='200' y='700'/>
<use href='#rock_round' x='300' y='700'/>
<use href='#rock_peak' x='400' y='700'/>
<use href='#rock_pair' x='500' y='700'/>
<use href='#rock_round' x='600' y='700'/>
<use href='#rock_pair' x='700' y='700'/>
<use href='#herder' x='900' y='400'/>
<use href='#herder' x='800' y='700'/>
<use href='#herder' x='100' y='400'/>
<use href='#herder' x='200' y='300'/>
<text x='550' y='163' font-size='36' text-anchor='middle' fill='#6b4500'>2</text>
<text x='550' y='263' font-size='36' text-anchor='middle' fill='#6b4500'>3</text>
<text x='650' y='263' font-size='36' text-anchor='middle' fill='#6b4500'>4</text>
<text x='550' y='363' font-size='36' text-anchor='middle' fill='#6b4500'>5</text>
<text x='650' y='363' font-size='36' text-anchor='middle' fill='#6b4500'>6</text>
<text x='750' y='363' font-size='36' text-anchor='middle' fill='#6b4500'>7</text>
<text x='250' y='463' font-size='36' text-anchor='middle' fill='#6b4500'>8</text>
<text x='350' y='463' font-size='36' text-anchor='middle' fill='#6b4500'>9</text>
<text x='550' y='463' font-size='36' text-anchor='middle' fill='#6b4500'>10</text>
<text x='750' y='463' font-size='36' text-anchor='middle' fill='#6b4500'>11</text>
<text x='850' y='463' font-size='36' text-anchor='middle' fill='#6b4500'>12</text>
<text x='350' y='563' font-size='36' text-anchor='middle' fill='#6b4500'>13</text>
<text x='450' y='563' font-size='36' text-anchor='middle' fill='#6b4500'>14</text>
<text x='650' y='563' font-size='36' text-anchor='middle' fill='#6b4500'>15</text>
<text x='750' y='563' font-size='36' text-anchor='middle' fill='#6b4500'>16</text>
<text x='850' y='563' font-size='36' text-anchor='middle' fill='#6b4500'>17</text>
<text x='250' y='663' font-size='36' text-anchor='middle' fill='#6b4500'>18</text>
<text x='350' y='663' font-size='36' text-anchor='middle' fill='#6b4500'>19</text>
<text x='450' y='663' font-size='36' text-anchor='middle' fill='#6b4500'>20</text>
<text x='550' y='663' font-size='36' text-anchor='middle' fill='#6b4500'>21</text>
<text x='650' y='663' font-size='36' text-anchor='middle' fill='#6b4500'>22</text>
<text x='750' y='663' font-size='36' text-anchor='middle' fill='#6b4500'>23</text>
<text x='850' y='663' font-size='36' text-anchor='middle' fill='#6b4500'>24</text>
<g font-size='32' text-anchor='middle' fill='#5c6b52'><text x='50' y='-20'>A</text><text x='150' y='-20'>B</text><text x='250' y='-20'>C</text><text x='350' y='-20'>D</text><text x='450' y='-20'>E</text><text x='550' y='-20'>F</text><text x='650' y='-20'>G</text><text x='750' y='-20'>H</text><text x='850' y='-20'>I</text><text x='950' y='-20'>J</text><text x='-36' y='62'>1</text><text x='-36' y='162'>2</text><text x='-36' y='262'>3</text><text x='-36' y='362'>4</text><text x='-36' y='462'>5</text><text x='-36' y='562'>6</text><text x='-36' y='662'>7</text><text x='-36' y='762'>8</text></g>
</g>
<g transform="translate(684 451)" font-weight="bold">
<circle r="34" fill="#ffc94d" stroke="#35502a" stroke-width="2"/>
<circle r="28" fill="none" stroke="#fff" stroke-width="2"/>
<text y="10" font-size="28" text-anchor="middle" class="best">24</text>
<text x="44" y="-2" font-size="20">Best</text>
<text x="44" y="20" font-size="18" fill="#c98a00">★★★</text>
</g>
<text x='350' y='756' font-size='14' text-anchor='middle'>Herders on C4, B5, J5, I8</text>
<g class="map" transform="translate(240 979) scale(0.2300) translate(-500 -400)">
<rect width='1000' height='800' fill='#dff0c4'/>
<g class="pen" fill="#ffc94d"><rect x='500' y='100' width='100' height='100'/><rect x='500' y='200' width='100' height='100'/><rect x='600' y='200' width='100' height='100'/><rect x='500' y='300' width='100' height='100'/><rect x='600' y='300' width='100' height='100'/><rect x='700' y='300' width='100' height='100'/><rect x='500' y='400' width='100' height='100'/><rect x='600' y='400' width='100' height='100'/><rect x='600' y='500' width='100' height='100'/></g>
<g stroke-linejoin="round" fill="#6db8e0">
<path d="M525 25h150v50h-150zM525 25h50v50h-50zM625 25h150v50h-150zM625 25h50v50h-50zM725 25h150v50h-150zM725 25h50v50h-50zM825 25h150v50h-150zM825 25h50v50h-50zM925 25h50v50h-50zM925 25h50v150h-50zM925 125h50v50h-50zM925 125h50v50h-50zM325 225h150v150h-150zM425 225h50v50h-50zM425 225h50v150h-50zM325 325h150v50h-150zM325 325h50v50h-50zM425 325h50v50h-50zM425 325h50v50h-50z" stroke="#2f7aa6" stroke-width="46"/>
<path d="M525 25h150v50h-150zM525 25h50v50h-50zM625 25h150v50h-150zM625 25h50v50h-50zM725 25h150v50h-150zM725 25h50v50h-50zM825 25h150v50h-150zM825 25h50v50h-50zM925 25h50v50h-50zM925 25h50v150h-50zM925 125h50v50h-50zM925 125h50v50h-50zM325 225h150v150h-150zM425 225h50v50h-50zM425 225h50v150h-50zM325 325h150v50h-150zM325 325h50v50h-50zM425 325h50v50h-50zM425 325h50v50h-50z" stroke="#6db8e0" stroke-width="39"/>
</g><g fill="none" stroke="#35502a">
<path d="M100 0v800M200 0v800M300 0v800M400 0v800M500 0v800M600 0v800M700 0v800M800 0v800M900 0v800M0 100h1000M0 200h1000M0 300h1000M0 400h1000M0 500h1000M0 600h1000M0 700h1000" stroke-width="2" opacity=".35"/>
<rect width="1000" height="800" stroke-width="4" stroke-dasharray="15 10"/>
</g><use href='#tuft' x='0' y='0'/>
<use href='#ripple' x='500' y='0'/>
<use href='#ripple' x='600' y='0'/>
<use href='#ripple' x='700' y='0'/>
<use href='#ripple' x='800' y='0'/>
<use href='#ripple' x='900' y='0'/>
<use href='#rock_peak' x='400' y='100'/>
<use href='#tuft' x='500' y='100'/>
<use href='#rock_round' x='600' y='100'/>
<use href='#ripple' x='900' y='100'/>
<use href='#tuft' x='100' y='200'/>
<use href='#tuft' x='200' y='200'/>
<use href='#ripple' x='300' y='200'/>
<use href='#ripple' x='400' y='200'/>
<use href='#rock_peak' x='700' y='200'/>
<use href='#tuft' x='900' y='200'/>
<use href='#tuft' x='0' y='300'/>
<use href='#ripple' x='300' y='300'/>
<use href='#ripple' x='400' y='300'/>
<use href='#tuft' x='600' y='300'/>
<use href='#tuft' x='700' y='300'/>
<use href='#rock_pair' x='800' y='300'/>
<use href='#rock_round' x='400' y='400'/>
<use href='#tuft' x='500' y='400'/>
<use href='#herd' x='600' y='400'/>
<use href='#tuft' x='100' y='500'/>
<use href='#rock_round' x='200' y='500'/>
<use href='#rock_round' x='500' y='500'/>
<use href='#rock_pair' x='900' y='500'/>
<use href='#tuft' x='0' y='600'/>
<use href='#rock_peak' x='100' y='600'/>
<use href='#tuft' x='600' y='600'/>
<use href='#tuft' x='700' y='600'/>
<use href='#rock_peak' x='900' y='600'/>
<use href='#rock_round' x='100' y='700'/>
<use href='#rock_pair' x='200' y='700'/>
<use href='#rock_round' x='300' y='700'/>
<use href='#rock_peak' x='400' y='700'/>
<use href='#rock_pair' x='500' y='700'/>
<use href='#rock_round' x='600' y='700'/>
<use href='#rock_pair' x='700' y='700'/>
<use href='#herder' x='700' y='400'/>
<use href='#herder' x='700' y='500'/>
<use href='#herder' x='600' y='600'/>
</g>
<g transform="translate(205 818)" font-weight="bold">
<circle r="34" fill="#e9b78c" stroke="#35502a" stroke-width="2"/>
<circle r="28" fill="none" stroke="#fff" stroke-width="2"/>
<text y="10" font-size="28" text-anchor="middle" class="good">9</text>
<text x="44" y="-2" font-size="20">Good</text>
<text x="44" y="20" font-size="18" fill="#c98a00">★</text>
</g>
<text x='240' y='1118' font-size='14' text-anchor='middle'>Herders on H5, H6, G7</text>
<g class="map" transform="translate(600 979) scale(0.2300) translate(-500 -400)">
<rect width='1000' height='800' fill='#dff0c4'/>
<g class="pen" fill="#ffc94d"><rect x='500' y='100' width='100' height='100'/><rect x='500' y='200' width='100' height='100'/><rect x='600' y='200' width='100' height='100'/><rect x='500' y='300' width='100' height='100'/><rect x='600' y='300' width='100' height='100'/><rect x='700' y='300' width='100' height='100'/><rect x='300' y='400' width='100' height='100'/><rect x='500' y='400' width='100' height='100'/><rect x='600' y='400' width='100' height='100'/><rect x='300' y='500' width='100' height='100'/><rect x='400' y='500' width='100' height='100'/><rect x='600' y='500' width='100' height='100'/><rect x='200' y='600' width='100' height='100'/><rect x='300' y='600' width='100' height='100'/><rect x='400' y='600' width='100' height='100'/><rect x='500' y='600' width='100' height='100'/><rect x='600' y='600' width='100' height='100'/><rect x='700' y='600' width='100' height='100'/></g>
<g stroke-linejoin="round" fill="#6db8e0">
<path d="M525 25h150v50h-150zM525 25h50v50h-50zM625 25h150v50h-150zM625 25h50v50h-50zM725 25h150v50h-150zM725 25h50v50h-50zM825 25h150v50h-150zM825 25h50v50h-50zM925 25h50v50h-50zM925 25h50v150h-50zM925 125h50v50h-50zM925 125h50v50h-50zM325 225h150v150h-150zM425 225h50v50h-50zM425 225h50v150h-50zM325 325h150v50h-150zM325 325h50v50h-50zM425 325h50v50h-50zM425 325h50v50h-50z" stroke="#2f7aa6" stroke-width="46"/>
<path d="M525 25h150v50h-150zM525 25h50v50h-50zM625 25h150v50h-150zM625 25h50v50h-50zM725 25h150v50h-150zM725 25h50v50h-50zM825 25h150v50h-150zM825 25h50v50h-50zM925 25h50v50h-50zM925 25h50v150h-50zM925 125h50v50h-50zM925 125h50v50h-50zM325 225h150v150h-150zM425 225h50v50h-50zM425 225h50v150h-50zM325 325h150v50h-150zM325 325h50v50h-50zM425 325h50v50h-50zM425 325h50v50h-50z" stroke="#6db8e0" stroke-width="39"/>
</g><g fill="none" stroke="#35502a">
<path d="M100 0v800M200 0v800M300 0v800M400 0v800M500 0v800M600 0v800M700 0v800M800 0v800M900 0v800M0 100h1000M0 200h1000M0 300h1000M0 400h1000M0 500h1000M0 600h1000M0 700h1000" stroke-width="2" opacity=".35"/>
<rect width="1000" height="800" stroke-width="4" stroke-dasharray="15 10"/>
</g><use href='#tuft' x='0' y='0'/>
<use href='#ripple' x='500' y='0'/>
<use href='#ripple' x='600' y='0'/>
<use href='#ripple' x='700' y='0'/>
<use href='#ripple' x='800' y='0'/>
<use href='#ripple' x='900' y='0'/>
<use href='#rock_peak' x='400' y='100'/>
<use href='#tuft' x='500' y='100'/>
<use href='#rock_round' x='600' y='100'/>
<use href='#ripple' x='900' y='100'/>
<use href='#tuft' x='100' y='200'/>
<use href='#tuft' x='200' y='200'/>
<use href='#ripple' x='300' y='200'/>
<use href='#ripple' x='400' y='200'/>
<use href='#rock_peak' x='700' y='200'/>
<use href='#tuft' x='900' y='200'/>
<use href='#tuft' x='0' y='300'/>
<use href='#ripple' x='300' y='300'/>
<use href='#ripple' x='400' y='300'/>
<use href='#tuft' x='600' y='300'/>
<use href='#tuft' x='700' y='300'/>
<use href='#rock_pair' x='800' y='300'/>
<use href='#rock_round' x='400' y='400'/>
<use href='#tuft' x='500' y='400'/>
<use href='#herd' x='600' y='400'/>
<use href='#tuft' x='100' y='500'/>
<use href='#rock_round' x='200' y='500'/>
<use href='#rock_round' x='500' y='500'/>
<use href='#rock_pair' x='900' y='500'/>
<use href='#tuft' x='0' y='600'/>
<use href='#rock_peak' x='100' y='600'/>
<use href='#tuft' x='600' y='600'/>
<use href='#tuft' x='700' y='600'/>
<use href='#rock_peak' x='900' y='600'/>
<use href='#rock_round' x='100' y='700'/>
<use href='#rock_pair' x='200' y='700'/>
<use href='#rock_round' x='300' y='700'/>
<use href='#rock_peak' x='400' y='700'/>
<use href='#rock_pair' x='500' y='700'/>
<use href='#rock_round' x='600' y='700'/>
<use href='#rock_pair' x='700' y='700'/>
<use href='#herder' x='700' y='400'/>
<use href='#herder' x='700' y='500'/>
<use href='#herder' x='800' y='600'/>
<use href='#herder' x='200' y='400'/>
</g>
<g transform="translate(565 818)" font-weight="bold">
<circle r="34" fill="#d5dbe0" stroke="#35502a" stroke-width="2"/>
<circle r="28" fill="none" stroke="#fff" stroke-width="2"/>
<text y="10" font-size="28" text-anchor="middle" class="better">18</text>
<text x="44" y="-2" font-size="20">Better</text>
<text x="44" y="20" font-size="18" fill="#c98a00">★★</text>
</g>
<text x='600' y='1118' font-size='14' text-anchor='middle'>Herders on C5, H5, H6, I7</text>
<text x="420" y="1154" font-size="12" text-anchor="middle" fill="#5c6b52">Seed 7 · width 10 · height 8 · 4 herders</text>
</svg>
