.scene { display: block; width: 100%; min-height: 8.5rem; aspect-ratio: 800 / 260 }

/* In a short window the picture is cropped, to keep the buttons in sight. It gets the room that's
   left by the masthead and a winter's panel, so measure those again if either grows. */
.scene:not(.over) {
  /* This is 584px, which keeps the buttons just in sight on a phone of 375 by 667. It's also
     enough for the roomy panels of a tall window. */
  --rest-of-page: 36.5rem;
  --room: calc(100svh - var(--rest-of-page));
  min-height: clamp(5rem, var(--room), 8.5rem);
  max-height: max(var(--room), 5rem);
}

@media (width > 37.5em) and (max-height: 52.625em) { /* short window, wider than a phone */
  /* The panels are tighter here. This is 540px, which lets the whole picture show at 1280 by 800. */
  .scene:not(.over) { --rest-of-page: 33.75rem }
}

.winter { --zenith: #0a1233; --horizon: #2a4d86; --orb: #f0f0dc; --peaks: #2c4270; --caps: #9db4dc; --hills: #7e9ac9; --ground: #cfdff5 }
.spring { --zenith: #4a63a8; --horizon: #ffc9a0; --orb: #ffe9b0; --peaks: #74729f; --caps: #ffe9e0; --hills: #c4b9d6; --ground: #f3ecf2 }
.struck { --zenith: #2a1030; --horizon: #d4574e; --orb: #ffb49a; --peaks: #4d2c4c; --caps: #d9a0a6; --hills: #a97f98; --ground: #e6cdd4 }
.summer, .over { --zenith: #2f7fc4; --horizon: #bfe4ee; --orb: #fff3b8; --peaks: #5f84a6; --caps: #f2f7fb; --hills: #5f9159; --ground: #93b957 }

stop, path, circle, .night { transition: stop-color 0.8s, fill 0.8s, opacity 0.8s }
.zenith { stop-color: var(--zenith) }
.horizon { stop-color: var(--horizon) }
.orb { fill: var(--orb); stroke: #fff2; stroke-width: 14 }
.peaks { fill: var(--peaks) }
.caps { fill: var(--caps) }
.hills { fill: var(--hills) }
.ground { fill: var(--ground) }
.soil { fill: #33272b }
.night { opacity: 0 }
.winter .night { opacity: 0.85 }
.passage { fill: none; stroke: #684429; stroke-width: 10; stroke-linecap: round; stroke-linejoin: round }

.glide { animation: glide 4s ease-in-out infinite alternate }
.swoop { animation: swoop 0.45s ease-out }
.hop { animation: hop 0.35s ease-out infinite alternate }

@keyframes glide { from { transform: translate(-14px, 3px) rotate(-6deg) } to { transform: translate(14px, -3px) rotate(6deg) } }
@keyframes swoop { from { opacity: 0; transform: translate(40px, -90px) } }
@keyframes hop { to { transform: translateY(-3px) rotate(-5deg) } }
