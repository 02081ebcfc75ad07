<svg xmlns="http://www.w3.org/2000/svg" width="210mm" height="297mm" viewBox="0 0 210 297" font-family="Helvetica, Arial, sans-serif" stroke-linecap="round">
<title>Bank Shot Puzzle</title>
<style>@page { size: A4 portrait; margin: 0 }</style>
<rect width="210" height="297" fill="white"/>
<text x="15.00" y="22.00" font-size="10.00" font-weight="bold" text-anchor="start" fill="#22303c">Bank Shot</text>
<text x="125.00" y="22.00" font-size="3.70" font-weight="normal" text-anchor="start" fill="#22303c">Name</text>
<line x1="137.00" y1="22.50" x2="195.00" y2="22.50" stroke="#5d6b78" stroke-width="0.20" stroke-dasharray="none"/>
<text x="15.00" y="35.00" font-size="5.40" font-weight="bold" text-anchor="start" fill="#22303c">Which aim reaches the target after exactly 1 bounce?</text>
<text x="15.00" y="42.50" font-size="3.70" font-weight="normal" text-anchor="start" fill="#22303c">Rule a line from the shooter to a lettered dot, and follow it from wall to wall. That dot is bounce 1.</text>
<text x="15.00" y="48.00" font-size="3.70" font-weight="normal" text-anchor="start" fill="#22303c">The shot is as thin as your line, and stops at the first marble that it touches.</text>
<g class='yard'>
<g class='grid'>
<line x1="15.00" y1="236.00" x2="15.00" y2="56.00" stroke="#b4cfe3" stroke-width="0.18" stroke-dasharray="none"/>
<line x1="25.00" y1="236.00" x2="25.00" y2="56.00" stroke="#b4cfe3" stroke-width="0.18" stroke-dasharray="none"/>
<line x1="35.00" y1="236.00" x2="35.00" y2="56.00" stroke="#b4cfe3" stroke-width="0.18" stroke-dasharray="none"/>
<line x1="45.00" y1="236.00" x2="45.00" y2="56.00" stroke="#b4cfe3" stroke-width="0.18" stroke-dasharray="none"/>
<line x1="55.00" y1="236.00" x2="55.00" y2="56.00" stroke="#b4cfe3" stroke-width="0.18" stroke-dasharray="none"/>
<line x1="65.00" y1="236.00" x2="65.00" y2="56.00" stroke="#b4cfe3" stroke-width="0.18" stroke-dasharray="none"/>
<line x1="75.00" y1="236.00" x2="75.00" y2="56.00" stroke="#b4cfe3" stroke-width="0.18" stroke-dasharray="none"/>
<line x1="85.00" y1="236.00" x2="85.00" y2="56.00" stroke="#b4cfe3" stroke-width="0.18" stroke-dasharray="none"/>
<line x1="95.00" y1="236.00" x2="95.00" y2="56.00" stroke="#b4cfe3" stroke-width="0.18" stroke-dasharray="none"/>
<line x1="105.00" y1="236.00" x2="105.00" y2="56.00" stroke="#b4cfe3" stroke-width="0.18" stroke-dasharray="none"/>
<line x1="115.00" y1="236.00" x2="115.00" y2="56.00" stroke="#b4cfe3" stroke-width="0.18" stroke-dasharray="none"/>
<line x1="125.00" y1="236.00" x2="125.00" y2="56.00" stroke="#b4cfe3" stroke-width="0.18" stroke-dasharray="none"/>
<line x1="135.00" y1="236.00" x2="135.00" y2="56.00" stroke="#b4cfe3" stroke-width="0.18" stroke-dasharray="none"/>
<line x1="145.00" y1="236.00" x2="145.00" y2="56.00" stroke="#b4cfe3" stroke-width="0.18" stroke-dasharray="none"/>
<line x1="155.00" y1="236.00" x2="155.00" y2="56.00" stroke="#b4cfe3" stroke-width="0.18" stroke-dasharray="none"/>
<line x1="165.00" y1="236.00" x2="165.00" y2="56.00" stroke="#b4cfe3" stroke-width="0.18" stroke-dasharray="none"/>
<line x1="175.00" y1="236.00" x2="175.00" y2="56.00" stroke="#b4cfe3" stroke-width="0.18" stroke-dasharray="none"/>
<line x1="185.00" y1="236.00" x2="185.00" y2="56.00" stroke="#b4cfe3" stroke-width="0.18" stroke-dasharray="none"/>
<line x1="195.00" y1="236.00" x2="195.00" y2="56.00" stroke="#b4cfe3" stroke-width="0.18" stroke-dasharray="none"/>
<line x1="15.00" y1="236.00" x2="195.00" y2="236.00" stroke="#b4cfe3" stroke-width="0.18" stroke-dasharray="none"/>
<line x1="15.00" y1="226.00" x2="195.00" y2="226.00" stroke="#b4cfe3" stroke-width="0.18" stroke-dasharray="none"/>
<line x1="15.00" y1="216.00" x2="195.00" y2="216.00" stroke="#b4cfe3" stroke-width="0.18" stroke-dasharray="none"/>
<line x1="15.00" y1="206.00" x2="195.00" y2="206.00" stroke="#b4cfe3" stroke-width="0.18" stroke-dasharray="none"/>
<line x1="15.00" y1="196.00" x2="195.00" y2="196.00" stroke="#b4cfe3" stroke-width="0.18" stroke-dasharray="none"/>
<line x1="15.00" y1="186.00" x2="195.00" y2="186.00" stroke="#b4cfe3" stroke-width="0.18" stroke-dasharray="none"/>
<line x1="15.00" y1="176.00" x2="195.00" y2="176.00" stroke="#b4cfe3" stroke-width="0.18" stroke-dasharray="none"/>
<line x1="15.00" y1="166.00" x2="195.00" y2="166.00" stroke="#b4cfe3" stroke-width="0.18" stroke-dasharray="none"/>
<line x1="15.00" y1="156.00" x2="195.00" y2="156.00" stroke="#b4cfe3" stroke-width="0.18" stroke-dasharray="none"/>
<line x1="15.00" y1="146.00" x2="195.00" y2="146.00" stroke="#b4cfe3" stroke-width="0.18" stroke-dasharray="none"/>
<line x1="15.00" y1="136.00" x2="195.00" y2="136.00" stroke="#b4cfe3" stroke-width="0.18" stroke-dasharray="none"/>
<line x1="15.00" y1="126.00" x2="195.00" y2="126.00" stroke="#b4cfe3" stroke-width="0.18" stroke-dasharray="none"/>
<line x1="15.00" y1="116.00" x2="195.00" y2="116.00" stroke="#b4cfe3" stroke-width="0.18" stroke-dasharray="none"/>
<line x1="15.00" y1="106.00" x2="195.00" y2="106.00" stroke="#b4cfe3" stroke-width="0.18" stroke-dasharray="none"/>
<line x1="15.00" y1="96.00" x2="195.00" y2="96.00" stroke="#b4cfe3" stroke-width="0.18" stroke-dasharray="none"/>
<line x1="15.00" y1="86.00" x2="195.00" y2="86.00" stroke="#b4cfe3" stroke-width="0.18" stroke-dasharray="none"/>
<line x1="15.00" y1="76.00" x2="195.00" y2="76.00" stroke="#b4cfe3" stroke-width="0.18" stroke-dasharray="none"/>
<line x1="15.00" y1="66.00" x2="195.00" y2="66.00" stroke="#b4cfe3" stroke-width="0.18" stroke-dasharray="none"/>
<line x1="15.00" y1="56.00" x2="195.00" y2="56.00" stroke="#b4cfe3" stroke-width="0.18" stroke-dasharray="none"/>
</g>
<rect x="63.00" y="104.00" width="84.00" height="84.00" fill="#8a6a4f" stroke="none" stroke-width="0.00"/>
<g class='floor'>
<rect x="65.00" y="106.00" width="80.00" height="80.00" fill="#fffaf0" stroke="none" stroke-width="0.00"/>
</g>
<g class='grid'>
<line x1="65.00" y1="186.00" x2="65.00" y2="106.00" stroke="#b4cfe3" stroke-width="0.18" stroke-dasharray="none"/>
<line x1="75.00" y1="186.00" x2="75.00" y2="106.00" stroke="#b4cfe3" stroke-width="0.18" stroke-dasharray="none"/>
<line x1="85.00" y1="186.00" x2="85.00" y2="106.00" stroke="#b4cfe3" stroke-width="0.18" stroke-dasharray="none"/>
<line x1="95.00" y1="186.00" x2="95.00" y2="106.00" stroke="#b4cfe3" stroke-width="0.18" stroke-dasharray="none"/>
<line x1="105.00" y1="186.00" x2="105.00" y2="106.00" stroke="#b4cfe3" stroke-width="0.18" stroke-dasharray="none"/>
<line x1="115.00" y1="186.00" x2="115.00" y2="106.00" stroke="#b4cfe3" stroke-width="0.18" stroke-dasharray="none"/>
<line x1="125.00" y1="186.00" x2="125.00" y2="106.00" stroke="#b4cfe3" stroke-width="0.18" stroke-dasharray="none"/>
<line x1="135.00" y1="186.00" x2="135.00" y2="106.00" stroke="#b4cfe3" stroke-width="0.18" stroke-dasharray="none"/>
<line x1="145.00" y1="186.00" x2="145.00" y2="106.00" stroke="#b4cfe3" stroke-width="0.18" stroke-dasharray="none"/>
<line x1="65.00" y1="186.00" x2="145.00" y2="186.00" stroke="#b4cfe3" stroke-width="0.18" stroke-dasharray="none"/>
<line x1="65.00" y1="176.00" x2="145.00" y2="176.00" stroke="#b4cfe3" stroke-width="0.18" stroke-dasharray="none"/>
<line x1="65.00" y1="166.00" x2="145.00" y2="166.00" stroke="#b4cfe3" stroke-width="0.18" stroke-dasharray="none"/>
<line x1="65.00" y1="156.00" x2="145.00" y2="156.00" stroke="#b4cfe3" stroke-width="0.18" stroke-dasharray="none"/>
<line x1="65.00" y1="146.00" x2="145.00" y2="146.00" stroke="#b4cfe3" stroke-width="0.18" stroke-dasharray="none"/>
<line x1="65.00" y1="136.00" x2="145.00" y2="136.00" stroke="#b4cfe3" stroke-width="0.18" stroke-dasharray="none"/>
<line x1="65.00" y1="126.00" x2="145.00" y2="126.00" stroke="#b4cfe3" stroke-width="0.18" stroke-dasharray="none"/>
<line x1="65.00" y1="116.00" x2="145.00" y2="116.00" stroke="#b4cfe3" stroke-width="0.18" stroke-dasharray="none"/>
<line x1="65.00" y1="106.00" x2="145.00" y2="106.00" stroke="#b4cfe3" stroke-width="0.18" stroke-dasharray="none"/>
</g>
<g class='blocker'>
<circle cx="85.00" cy="156.00" r="5.00" fill="#5b7488" stroke="none" stroke-width="0.00"/>
<circle cx="84.60" cy="155.60" r="4.00" fill="#7f98ab" stroke="none" stroke-width="0.00"/>
<circle cx="83.30" cy="154.10" r="1.10" fill="#e3edf4" stroke="none" stroke-width="0.00"/>
</g>
<g class='target'>
<circle cx="115.00" cy="176.00" r="5.00" fill="#d63b2f" stroke="none" stroke-width="0.00"/>
<circle cx="115.00" cy="176.00" r="3.50" fill="white" stroke="none" stroke-width="0.00"/>
<circle cx="115.00" cy="176.00" r="2.00" fill="#d63b2f" stroke="none" stroke-width="0.00"/>
</g>
<g class='shooter'>
<circle cx="115.00" cy="116.00" r="1.10" fill="#22303c" stroke="none" stroke-width="0.00"/>
<line x1="111.40" y1="116.00" x2="118.60" y2="116.00" stroke="#22303c" stroke-width="0.45" stroke-dasharray="none"/>
<line x1="115.00" y1="112.40" x2="115.00" y2="119.60" stroke="#22303c" stroke-width="0.45" stroke-dasharray="none"/>
</g>
<g class='aim'>
<line x1="145.00" y1="146.00" x2="152.20" y2="146.00" stroke="#1d5fa8" stroke-width="0.50" stroke-dasharray="none"/>
<circle cx="145.00" cy="146.00" r="1.10" fill="#1d5fa8" stroke="white" stroke-width="0.30"/>
<circle cx="152.20" cy="146.00" r="3.40" fill="white" stroke="#1d5fa8" stroke-width="0.43"/>
<text x="152.20" y="147.63" font-size="4.59" font-weight="bold" text-anchor="middle" fill="#1d5fa8">A</text>
</g>
<g class='aim'>
<line x1="65.00" y1="146.00" x2="57.80" y2="146.00" stroke="#1d5fa8" stroke-width="0.50" stroke-dasharray="none"/>
<circle cx="65.00" cy="146.00" r="1.10" fill="#1d5fa8" stroke="white" stroke-width="0.30"/>
<circle cx="57.80" cy="146.00" r="3.40" fill="white" stroke="#1d5fa8" stroke-width="0.43"/>
<text x="57.80" y="147.63" font-size="4.59" font-weight="bold" text-anchor="middle" fill="#1d5fa8">B</text>
</g>
</g>
<g class='legend'>
<g class='shooter'>
<circle cx="18.00" cy="246.00" r="0.77" fill="#22303c" stroke="none" stroke-width="0.00"/>
<line x1="15.48" y1="246.00" x2="20.52" y2="246.00" stroke="#22303c" stroke-width="0.32" stroke-dasharray="none"/>
<line x1="18.00" y1="243.48" x2="18.00" y2="248.52" stroke="#22303c" stroke-width="0.32" stroke-dasharray="none"/>
</g>
<text x="23.00" y="247.30" font-size="3.70" font-weight="normal" text-anchor="start" fill="#22303c">shooter</text>
<g class='target'>
<circle cx="48.00" cy="246.00" r="3.00" fill="#d63b2f" stroke="none" stroke-width="0.00"/>
<circle cx="48.00" cy="246.00" r="2.10" fill="white" stroke="none" stroke-width="0.00"/>
<circle cx="48.00" cy="246.00" r="1.20" fill="#d63b2f" stroke="none" stroke-width="0.00"/>
</g>
<text x="53.00" y="247.30" font-size="3.70" font-weight="normal" text-anchor="start" fill="#22303c">target</text>
<g class='blocker'>
<circle cx="75.00" cy="246.00" r="3.00" fill="#5b7488" stroke="none" stroke-width="0.00"/>
<circle cx="74.76" cy="245.76" r="2.40" fill="#7f98ab" stroke="none" stroke-width="0.00"/>
<circle cx="73.98" cy="244.86" r="0.66" fill="#e3edf4" stroke="none" stroke-width="0.00"/>
</g>
<text x="80.00" y="247.30" font-size="3.70" font-weight="normal" text-anchor="start" fill="#22303c">blocking marble</text>
<text x="15.00" y="256.50" font-size="3.70" font-weight="normal" text-anchor="start" fill="#22303c">A wall is a mirror: a shot leaves it at the angle at which it came in.</text>
<text x="15.00" y="262.00" font-size="3.70" font-weight="normal" text-anchor="start" fill="#22303c">At the bottom wall, 3 right for 4 down becomes 3 right for 4 up.</text>
<text x="15.00" y="267.50" font-size="3.70" font-weight="normal" text-anchor="start" fill="#22303c">At the right wall, 3 right for 4 down becomes 3 left for 4 down.</text>
</g>
<g class='diagram'>
<g class='grid'>
<line x1="150.00" y1="273.00" x2="150.00" y2="245.50" stroke="#b4cfe3" stroke-width="0.13" stroke-dasharray="none"/>
<line x1="155.50" y1="273.00" x2="155.50" y2="245.50" stroke="#b4cfe3" stroke-width="0.13" stroke-dasharray="none"/>
<line x1="161.00" y1="273.00" x2="161.00" y2="245.50" stroke="#b4cfe3" stroke-width="0.13" stroke-dasharray="none"/>
<line x1="166.50" y1="273.00" x2="166.50" y2="245.50" stroke="#b4cfe3" stroke-width="0.13" stroke-dasharray="none"/>
<line x1="172.00" y1="273.00" x2="172.00" y2="245.50" stroke="#b4cfe3" stroke-width="0.13" stroke-dasharray="none"/>
<line x1="177.50" y1="273.00" x2="177.50" y2="245.50" stroke="#b4cfe3" stroke-width="0.13" stroke-dasharray="none"/>
<line x1="183.00" y1="273.00" x2="183.00" y2="245.50" stroke="#b4cfe3" stroke-width="0.13" stroke-dasharray="none"/>
<line x1="188.50" y1="273.00" x2="188.50" y2="245.50" stroke="#b4cfe3" stroke-width="0.13" stroke-dasharray="none"/>
<line x1="194.00" y1="273.00" x2="194.00" y2="245.50" stroke="#b4cfe3" stroke-width="0.13" stroke-dasharray="none"/>
<line x1="150.00" y1="273.00" x2="194.00" y2="273.00" stroke="#b4cfe3" stroke-width="0.13" stroke-dasharray="none"/>
<line x1="150.00" y1="267.50" x2="194.00" y2="267.50" stroke="#b4cfe3" stroke-width="0.13" stroke-dasharray="none"/>
<line x1="150.00" y1="262.00" x2="194.00" y2="262.00" stroke="#b4cfe3" stroke-width="0.13" stroke-dasharray="none"/>
<line x1="150.00" y1="256.50" x2="194.00" y2="256.50" stroke="#b4cfe3" stroke-width="0.13" stroke-dasharray="none"/>
<line x1="150.00" y1="251.00" x2="194.00" y2="251.00" stroke="#b4cfe3" stroke-width="0.13" stroke-dasharray="none"/>
<line x1="150.00" y1="245.50" x2="194.00" y2="245.50" stroke="#b4cfe3" stroke-width="0.13" stroke-dasharray="none"/>
</g>
<rect x="150.00" y="273.00" width="44.00" height="1.40" fill="#8a6a4f" stroke="none" stroke-width="0.00"/>
<line x1="172.00" y1="273.00" x2="155.50" y2="251.00" stroke="#1d5fa8" stroke-width="0.50" stroke-dasharray="none"/>
<line x1="155.50" y1="273.00" x2="155.50" y2="251.00" stroke="#5d6b78" stroke-width="0.30" stroke-dasharray="0.8 0.8"/>
<text x="152.75" y="263.10" font-size="3.20" font-weight="normal" text-anchor="middle" fill="#22303c">4</text>
<text x="163.75" y="277.95" font-size="3.20" font-weight="normal" text-anchor="middle" fill="#22303c">3</text>
<line x1="172.00" y1="273.00" x2="188.50" y2="251.00" stroke="#1d5fa8" stroke-width="0.50" stroke-dasharray="none"/>
<line x1="188.50" y1="273.00" x2="188.50" y2="251.00" stroke="#5d6b78" stroke-width="0.30" stroke-dasharray="0.8 0.8"/>
<text x="191.25" y="263.10" font-size="3.20" font-weight="normal" text-anchor="middle" fill="#22303c">4</text>
<text x="180.25" y="277.95" font-size="3.20" font-weight="normal" text-anchor="middle" fill="#22303c">3</text>
<line x1="188.50" y1="251.00" x2="185.47" y2="252.38" stroke="#1d5fa8" stroke-width="0.50" stroke-dasharray="none"/>
<line x1="188.50" y1="251.00" x2="188.06" y2="254.30" stroke="#1d5fa8" stroke-width="0.50" stroke-dasharray="none"/>
</g>
<text x="15.00" y="278.00" font-size="4.20" font-weight="bold" text-anchor="start" fill="#22303c">Circle your answer:</text>
<text x="62.00" y="278.20" font-size="5.00" font-weight="bold" text-anchor="middle" fill="#1d5fa8">A</text>
<text x="72.00" y="278.20" font-size="5.00" font-weight="bold" text-anchor="middle" fill="#1d5fa8">B</text>
<text x="15.00" y="288.00" font-size="2.60" font-weight="normal" text-anchor="start" fill="#5d6b78">bank-shot --seed 1 --bounces 1 --aims 2 --width 8 --height 8</text>
</svg>
