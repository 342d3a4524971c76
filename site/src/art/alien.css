.alien { stroke: var(--ink); stroke-width: 3.5; stroke-linejoin: round; stroke-linecap: round; }
.pupil { fill: var(--ink); }
.eyes, .talking { transform-box: fill-box; transform-origin: center; }
.talking { transform-origin: top; }

@media (prefers-reduced-motion: no-preference) {
  .head { animation: sway 5s ease-in-out infinite; }
  .eyes { animation: blink 4.6s infinite; }
  .pupil { animation: glance 9s infinite; }
  .talking { animation: chatter 0.22s 7; }
}

@keyframes sway { 50% { transform: translateY(3px) rotate(1.5deg); } }
@keyframes blink { 0%, 94%, 100% { transform: none; } 97% { transform: scaleY(0.1); } }
@keyframes glance { 0%, 40%, 64%, 100% { transform: none; } 44%, 60% { transform: translateX(3px); } }
@keyframes chatter { 50% { transform: scaleY(0.25); } }
