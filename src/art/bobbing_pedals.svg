<use href='#reflector' x='-1' y='-.7'><animate attributeName='y' values='-.7;.7;-.7' calcMode='spline' keyTimes='0;.5;1' keySplines='.37 0 .63 1;.37 0 .63 1' dur='.9s' repeatCount='indefinite'/></use>
<use href='#reflector' x='1' y='.7'><animate attributeName='y' values='.7;-.7;.7' calcMode='spline' keyTimes='0;.5;1' keySplines='.37 0 .63 1;.37 0 .63 1' dur='.9s' repeatCount='indefinite'/></use>
