<g><animateTransform attributeName='transform' type='translate' values='0 0;0 7;0 0' dur='1.1s' repeatCount='indefinite'/>
<path d='M-10 205h360v125h-360z' fill='#5d6a6d'/>
<g stroke='#3f4245' stroke-width='2' stroke-linejoin='round'>
<path d='M118 232q-8-48 38-60q-10-12-10-32a30 30 0 1 1 58 8q-3 12-10 21q32 8 62-4q10-4 20-16q10 52-26 83z' fill='#dcdddb'/>
<path d='M148 128q-14 8-34 9q-4 9 10 11q14 1 25-2z' fill='#c9a353'/><path d='M116 142q16 2 31-3M180 196q30 26 66-6' fill='none'/>
<circle cx='165' cy='123' r='3.5' fill='#2b2a26'/><path d='M157 116h16'/>
</g>
<path d='M-20 220q20-10 40 0t40 0t40 0t40 0t40 0t40 0t40 0t40 0t40 0t40 0v110h-400z' fill='#4c5b5e'/>
<path d='M30 262q14-7 28 0t28 0M140 290q14-7 28 0t28 0M240 258q14-7 28 0t28 0' fill='none' stroke='#7f8e90' stroke-width='2' stroke-linecap='round'/>
</g>
