<defs>
<g id='tree'><path d='M0 0v-9' stroke='#6b5d34' stroke-width='1.6'/><circle cy='-15' r='9' fill='#e2cf8f' stroke='#9a8748'/><path d='M-4-13q3 3 7 0' fill='none' stroke='#9a8748'/></g>
<g id='fir'><path d='M0 0v-5' stroke='#6b5d34' stroke-width='1.6'/><path d='M-8-5L0-27L8-5z' fill='#b9d2c4' stroke='#6d9488' stroke-linejoin='round'/></g>
<path id='tuft' d='M-4 0l-2-4M0 0v-6M4 0l2-4' fill='none' stroke='#bfae72' stroke-linecap='round'/>
<g id='reeds' fill='none' stroke='#4c7f78' stroke-linecap='round'><path d='M-4 0l-2-11M0 0v-15M4 0l2-10'/><path d='M-6-11l-.6-3M0-15v-4M6-10l.6-3' stroke-width='2.6'/></g>
<g id='duck' stroke='#2b2a26' stroke-width='.7' stroke-linejoin='round'><path d='M7-9.5l5 1.5l-5 1.3z' fill='#d9a21b'/><path d='M-10-6q3 2 8 1q3 0 3-2a3.6 3.6 0 1 1 5.5 1q3 3 1 7h-13q-4-2-4.5-7z' fill='#fffdf5'/><path d='M-5-2.5q3 3 7 0' fill='none'/><circle cx='5' cy='-9.2' r='.4'/></g>
<g id='cottage' stroke='#6b5d34' stroke-linejoin='round'><path d='M6-22v-9h4v9M-14 0v-15h28v15z' fill='#fffaf0'/><path d='M-17-15l6-11h22l6 11z' fill='#d8bf72'/><path d='M-9 0v-10h6v10M3-11h7v6h-7z' fill='#f2d270'/></g>
</defs>
<g stroke='#6b5d34' stroke-linejoin='round' fill='#fffaf0'>
<g transform='translate(160 84)'><path d='M-36 0v-24h72v24z'/><path d='M-40-24l8-14h64l8 14z' fill='#d8bf72'/><path d='M-9 0v-34l9-12l9 12v34z'/><circle cy='-30' r='4'/><path d='M-4 0v-13h8v13M-30-19h6v11h-6zM-20-19h6v11h-6zM14-19h6v11h-6zM24-19h6v11h-6z' fill='#b9d2c4'/></g>
<g transform='translate(91 45)'><path d='M-17 0v-13h34v13z' fill='#e9ddb5'/><path d='M-20-13l3-7h34l3 7z' fill='#d8bf72'/><circle cx='-6' cy='-4' r='3.5' fill='none'/><circle cx='6' cy='-4' r='3.5' fill='none'/><path d='M-6-4l3-5h7l2 5' fill='none'/></g>
<g transform='translate(140 298)'><path d='M-4 0v-19h44v19z'/><path d='M-4-19v-11h39l8 11z' fill='#d8bf72'/><path d='M-22 0v-34h18v34z'/><path d='M-24-34l11-28l11 28z' fill='#b9d2c4'/><path d='M-16 0v-9q3-6 6 0v9M6-5v-7q2-4 4 0v7zM22-5v-7q2-4 4 0v7z' fill='#b9d2c4'/></g>
<g transform='translate(505 16)' stroke='#9a8748'><path d='M0 0h78v40h-78z' fill='#e9ddb5'/><path d='M6 9h66M6 20h66M6 31h30' stroke-dasharray='1 6' stroke-width='3' stroke-linecap='round'/><ellipse cx='57' cy='31' rx='14' ry='5' fill='#8fb8a8' stroke='#4c7f78'/></g>
<g transform='translate(762 366)'><path d='M-20 0v-26q20-9 40 0v26z' fill='#d5dfd2'/><path d='M-22 0v-36M-7 0v-36M7 0v-36M22 0v-36M-22-36h44M-22-18h44' fill='none'/></g>
<g transform='translate(338 564)' fill='#9a8748'><path d='M-16 0v-17h22q5-5 9-1l7 3v6h-7l-3 2v7h-3v-7h-21v7z'/><path d='M15-18q-3-2-1-6M18-17q4-1 4-6M-16-16q-5 2-4 9' fill='none'/></g>
<g transform='translate(755 72)'><path d='M0-32l7 32l-7-6l-7 6z'/><path d='M0-32l7 32l-7-6z' fill='#6b5d34'/></g>
</g>
<use href='#cottage' x='88' y='488'/><use href='#cottage' x='50' y='476'/><use href='#cottage' x='126' y='502'/>
<use href='#tree' x='268' y='64'/><use href='#tree' x='292' y='50'/><use href='#fir' x='248' y='52'/>
<use href='#tree' x='660' y='92'/><use href='#fir' x='684' y='112'/><use href='#tree' x='706' y='134'/><use href='#fir' x='640' y='72'/><use href='#tree' x='762' y='196'/>
<use href='#fir' x='44' y='268'/><use href='#tree' x='66' y='292'/><use href='#fir' x='36' y='310'/><use href='#tree' x='60' y='366'/>
<use href='#tree' x='700' y='486'/><use href='#fir' x='728' y='474'/><use href='#tree' x='752' y='496'/><use href='#tree' x='214' y='530'/><use href='#fir' x='190' y='552'/>
<use href='#tuft' x='440' y='150'/><use href='#tuft' x='470' y='162'/><use href='#tuft' x='740' y='262'/><use href='#tuft' x='612' y='356'/><use href='#tuft' x='410' y='448'/><use href='#tuft' x='385' y='438'/><use href='#tuft' x='230' y='270'/><use href='#tuft' x='215' y='310'/><use href='#tuft' x='600' y='510'/><use href='#tuft' x='40' y='200'/><use href='#tuft' x='380' y='36'/><use href='#tuft' x='760' y='420'/><use href='#tuft' x='60' y='545'/>
<use href='#reeds' x='306' y='292'/><use href='#reeds' x='424' y='203'/><use href='#reeds' x='545' y='306'/><use href='#reeds' x='432' y='398'/>
<use href='#duck' x='428' y='228'/><use href='#duck' transform='translate(338 304) scale(-1 1)'/><use href='#duck' x='514' y='304'/>
<g font-size='12' font-style='italic' fill='#6f6a5c' text-anchor='middle'>
<text x='160' y='99'>School</text><text x='44' y='36'>Bike shed</text><text x='50' y='122'>Gate</text><text x='755' y='33' font-style='normal'>N</text>
<text x='86' y='520' font-size='15' font-style='normal' font-weight='bold' fill='#2b2a26'>Home</text>
<text x='428' y='303' font-size='14' letter-spacing='3' fill='#3d7f7b'>DUCK POND</text>
</g>
