.marionette { flex: 0 1 7rem; min-width: 0; height: 100%; overflow: visible; transform-origin: 50% -60%; animation: drop 0.7s cubic-bezier(0.3, 1.45, 0.5, 1), sway 2.4s ease-in-out 3; }
.string { stroke: #fff3df70; stroke-width: 0.6; }
.limb { fill: none; stroke-width: 7; stroke-linecap: round; stroke-linejoin: round; }
.buttons { stroke: #e0a52e; stroke-width: 3.5; stroke-linecap: round; }
.collar { fill: #fff3df; }
.shoe { fill: #2a1714; }
.arm { transform-origin: -12px 24px; }
.leg { transform-origin: -8px 60px; }
.arm, .leg { transition: rotate 0.35s cubic-bezier(0.3, 1.6, 0.5, 1); }
.marionette:hover .arm.left { rotate: 14deg; }
.marionette:hover .leg.right { rotate: 38deg; }

@keyframes drop { from { translate: 0 -120%; } }
@keyframes sway { 25% { rotate: 1.6deg; } 75% { rotate: -1.6deg; } }

@media (prefers-reduced-motion: reduce) {
  .marionette { animation: none; }
}
