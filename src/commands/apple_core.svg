<svg xmlns="http://www.w3.org/2000/svg" viewBox="0 0 980 1080" font-family="sans-serif" font-size="13">
<rect width="100%" height="100%" fill="white"/>
<text x="20" y="28" font-size="20">apple core</text>
<text x="20" y="48" fill="#555">Lines divide neighbors with no form in common. Stripes are several forms, and gray is none.</text>
<clipPath id="land"><circle cx='173.8' cy='906.2' r='153.8'/>
<circle cx='173.8' cy='444.6' r='153.8'/>
<circle cx='173.8' cy='675.4' r='153.8'/>
<circle cx='173.8' cy='213.8' r='153.8'/>
</clipPath>
<g clip-path="url(#land)">
<g stroke="white"><polygon points='20.0,1060.0 327.7,1060.0 327.7,790.8 20.0,790.8' fill='hsl(342, 65%, 76%)'/>
<pattern id='stripes1' width='10' height='9' stroke='none' patternUnits='userSpaceOnUse' patternTransform='rotate(45)'><rect x='0' width='5' height='9' fill='hsl(205, 65%, 76%)'/><rect x='5' width='5' height='9' fill='hsl(119, 65%, 76%)'/></pattern>
<polygon points='327.7,560.0 327.7,329.2 20.0,329.2 20.0,560.0' fill='url(#stripes1)'/>
<polygon points='327.7,790.8 327.7,560.0 20.0,560.0 20.0,790.8' fill='hsl(342, 65%, 76%)'/>
<polygon points='327.7,329.2 327.7,60.0 20.0,60.0 20.0,329.2' fill='hsl(205, 65%, 76%)'/>
</g>
<g stroke="#6b0f1a" stroke-linecap="round"><line x1='20.0' y1='560.0' x2='327.7' y2='560.0' stroke-width='6.00' stroke-opacity='1.00'/>
</g>
</g>
<circle cx='173.8' cy='906.2' r='2' fill='#333'><title>Au</title></circle>
<text x='173.8' y='906.2' dy='-6' text-anchor='middle'>Au</text>
<circle cx='173.8' cy='444.6' r='2' fill='#333'><title>Cham</title></circle>
<text x='173.8' y='444.6' dy='-6' text-anchor='middle'>Cham</text>
<circle cx='173.8' cy='675.4' r='2' fill='#333'><title>Berg</title></circle>
<text x='173.8' y='675.4' dy='-6' text-anchor='middle'>Berg</text>
<circle cx='173.8' cy='213.8' r='2' fill='#333'><title>Dorf</title></circle>
<text x='173.8' y='213.8' dy='-6' text-anchor='middle'>Dorf</text>
<rect x='740' y='60' width='16' height='16' fill='hsl(205, 65%, 76%)'/><text x='740' y='60' dx='22' dy='13'>Bütschgi (2)</text>
<rect x='740' y='82' width='16' height='16' fill='hsl(342, 65%, 76%)'/><text x='740' y='82' dx='22' dy='13'>Gröibschi (2)</text>
<rect x='740' y='104' width='16' height='16' fill='hsl(119, 65%, 76%)'/><text x='740' y='104' dx='22' dy='13'>Bätzi (1)</text>
</svg>
