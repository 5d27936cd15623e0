<defs>
<linearGradient id='murk' x2='0' y2='1'><stop stop-color='#8b8e90'/><stop offset='.45' stop-color='#7b7e81'/><stop offset='1' stop-color='#5b5e61'/></linearGradient>
<radialGradient id='wisp'><stop stop-color='#c4c6c7' stop-opacity='.4'/><stop offset='1' stop-color='#c4c6c7' stop-opacity='0'/></radialGradient>
<radialGradient id='glow'><stop stop-color='#ffb020' stop-opacity='.75'/><stop offset='1' stop-color='#ffb020' stop-opacity='0'/></radialGradient>
<g id='reflector'><circle r='.7' fill='url(#glow)'/><circle r='.27' fill='#ffb72b'/><circle r='.13' fill='#ffe29a'/></g>
</defs>
<rect width='340' height='320' fill='url(#murk)'/>
<ellipse cx='70' cy='70' rx='190' ry='60' fill='url(#wisp)'><animate attributeName='cx' values='70;270;70' dur='19s' repeatCount='indefinite'/></ellipse>
<ellipse cx='280' cy='215' rx='170' ry='45' fill='url(#wisp)'><animate attributeName='cx' values='280;50;280' dur='13s' repeatCount='indefinite'/></ellipse>
<g fill='none' stroke-linecap='round'>
<path d='M170 320v-22M62 312q10-22 48-20q40 4 60 6q20-2 60-6q38-2 48 20' stroke='#3f4245' stroke-width='7'/>
<path d='M52 326l14-21M288 326l-14-21' stroke='#2f3133' stroke-width='13'/>
<path d='M107 286a10 9 0 0 1 20 0z' fill='#9da0a2' stroke='#3f4245' stroke-width='2'/>
</g>
