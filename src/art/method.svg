<rect width='340' height='180' fill='#f3e9c6' stroke='none'/>
<path d='M0 158H246q10 0 20 12v10H0z' fill='#e2cf8f' stroke='none'/><path d='M254 160H340v20H268q-4-14-14-20z' fill='#b4dad6' stroke='none'/>
<path d='M0 158H246q12 0 22 22' fill='none' stroke='#6b5d34'/><path d='M254 160H340' stroke='#3d8f8a'/>
<use href='#reeds' transform='translate(326 162) scale(1.7)'/><use href='#duck' transform='translate(292 162) scale(-1.7 1.7)'/>
<g fill='none' stroke-linecap='round' stroke-linejoin='round'>
<path d='M176 120l-22 6l2 29h-9M178 122l6 32h22' stroke='#8a8574' stroke-width='9'/>
<path d='M176 116l-6-38' stroke-width='21'/>
<path d='M165 76l-18 8l-15-6' stroke-width='7'/>
<g stroke='#2b2a26'>
<circle cx='166' cy='54' r='12' fill='#fffaf0'/><path d='M178 51a12 12 0 0 0-24-2l-8 1z' fill='#8a8574'/><path d='M157 60q4 3 8 0'/><circle cx='159' cy='54' r='.9'/>
<circle cx='104' cy='112' r='29' stroke-width='3'/><circle cx='204' cy='128' r='29' stroke-width='3'/>
<path d='M175 128h58M204 99v58M183.5 107.5l41 41M183.5 148.5l41-41' stroke-width='.5'/>
<path d='M75 112h58M104 83v58M83.5 91.5l41 41M83.5 132.5l41-41' stroke-width='.5'><animateTransform attributeName='transform' type='rotate' values='0 104 112;360 104 112' dur='1.3s' repeatCount='indefinite'/></path>
<path d='M104 112l38 12l-9-46zM133 78l64 8l-55 38M204 128l-9-54l-12-4M133 78l-1-8' stroke-width='2.6'/><path d='M122 68l19 3' stroke-width='5'/>
<circle cx='142' cy='124' r='6'/><circle cx='131' cy='78' r='3.6' fill='#fffaf0'/>
</g>
<path d='M168 80L164 104L142 110' stroke-width='7'><animate attributeName='d' values='M168 80L164 104L142 110;M168 80L170 103L152 114;M168 80L171 104L156 124;M168 80L165 108L152 134;M168 80L157 110L142 138;M168 80L153 108L132 134;M168 80L151 105L128 124;M168 80L155 103L132 114;M168 80L164 104L142 110' dur='.9s' repeatCount='indefinite'/></path>
<g stroke='#2b2a26'><animateTransform attributeName='transform' type='rotate' values='0 142 124;360 142 124' dur='.9s' repeatCount='indefinite'/>
<path d='M142 110v28' stroke-width='2.4'/><circle cx='142' cy='110' r='4.4' fill='#ffb72b'/><circle cx='142' cy='138' r='4.4' fill='#ffb72b'/></g>
<path d='M104 156v-11M101 149l3-4l3 4M62 126H16M23 122l-7 4l7 4M66 55l20 28M292 112v22' stroke='#6f6a5c'/>
</g>
<g font-size='13' font-style='italic' fill='#6f6a5c' stroke='none' text-anchor='middle'>
<text x='62' y='49'>back wheel, lifted</text><text x='38' y='117'>to follower</text><text x='292' y='106'>witness</text>
</g>
