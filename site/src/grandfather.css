.cardigan { fill: #6c7f55; }
.cuff { fill: #4f6040; }
.shirt { fill: #fbf5e6; }
.necktie { fill: #8a4b22; }
.toggle { fill: #e7cf9c; }
.skin { fill: #f0c3a0; }
.hand { stroke: #d9a17b; }
.nose { fill: #e5a581; }
.cheek { fill: #e8917a; opacity: 0.45; }
.hair { fill: #fdfcf8; stroke: #d6cfc2; }
.eyes, .mouth { fill: #4a2f22; }
.lens { fill: #ffffff59; stroke: #6b4a2b; stroke-width: 1.8; }

.seam, .sleeve, .finger, .wrinkle, .brow, .lid, .frame { fill: none; stroke-linecap: round; }
.seam { stroke: #4f6040; stroke-width: 4; }
.sleeve { stroke: #5f724b; stroke-width: 23; }
.finger { stroke: #f0c3a0; stroke-width: 7; }
.wrinkle { stroke: #d9a17b; stroke-width: 1.4; }
.brow { stroke: #fdfcf8; stroke-width: 5.5; }
.lid { stroke: #4a2f22; stroke-width: 2; }
.frame { stroke: #6b4a2b; stroke-width: 1.8; }
.spoon { fill: #aab0b4; stroke: #aab0b4; stroke-width: 3; }
.tear { fill: #8ec9f0; }

.finger, .spoon, .lid, .tear { opacity: 0; transition: opacity 0.25s; }
.forearm, .head, .eyes, .brow { transition: rotate 0.5s, translate 0.5s; }
.head { transform-origin: 0 -70px; }
.forearm { rotate: 4deg; }

.left .on-left .forearm, .right .on-right .forearm { rotate: -166deg; }
.left .on-left .finger, .right .on-right .finger { opacity: 1; }
.left .head { rotate: -7deg; }
.right .head { rotate: 7deg; }
.left .eyes { translate: -4.5px 2px; }
.right .eyes { translate: 4.5px 2px; }

.shrugging .forearm { rotate: -128deg; }
.shrugging .head { translate: 0 5px; }
.shrugging .brow { translate: 0 -5px; }

.moved .eyes { opacity: 0; }
.moved .lid, .moved .tear { opacity: 1; }
.moved .head { rotate: 6deg; }
.moved .on-left .forearm { rotate: -26deg; }
.moved .on-right .forearm { rotate: -38deg; }

.wistful .head { rotate: 8deg; }
.wistful .eyes { translate: 5px -3px; }
.wistful .mouth { opacity: 0; }

.tasting .eyes { opacity: 0; }
.tasting .lid, .tasting .spoon { opacity: 1; }
.tasting .on-left .forearm { animation: spoonful 0.85s ease-in-out; }
.tasting .on-right .forearm { animation: spoonful 0.85s 0.85s ease-in-out; }
.tasting .moustache, .tasting .mouth { animation: chew 0.28s infinite alternate; }

@keyframes spoonful {
  35% { rotate: -168deg; }
  70%, 80% { rotate: -49deg; }
}

@keyframes chew {
  to { translate: 0 1.8px; }
}
