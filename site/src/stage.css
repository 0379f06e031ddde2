.stage { position: relative; container-type: inline-size; overflow: hidden; border-radius: 14px; user-select: none; -webkit-user-select: none }
svg { display: block; width: 100% }

.dawn { --sky-top: #6f9fbd; --sky-low: #fbdcae; --sun: #fff3cf; --moor: #7f9a94 }
.noon { --sky-top: #4f9fd0; --sky-low: #d9eeee; --sun: #fffbe6; --moor: #6f9c8e }
.dusk { --sky-top: #4b4f87; --sky-low: #f4ae88; --sun: #ffe0ad; --moor: #6f7590 }
.night { --sky-top: #0b1530; --sky-low: #2a4560; --sun: #e8eefc; --moor: #22394a; --valley: #0b1d22 }

.signpost { position: absolute; width: 9cqw; height: 9cqw; translate: -50% -50%; pointer-events: none }

.name {
  position: absolute;
  left: 50%;
  translate: -50%;
  padding: 0.15em 0.7em;
  border-radius: 1em;
  background: #0e1a1ad9;
  color: #f3efe0;
  font-size: clamp(0.62rem, 1.65cqw, 0.95rem);
  font-weight: 600;
  line-height: 1.5;
  white-space: nowrap;
}

.ticked { background: #0b7439 }
.above .name { bottom: 116% }
.below .name { bottom: -48% }

.signpost:has(button:enabled) { pointer-events: auto; cursor: pointer }
.signpost button { position: absolute; inset: 0; min-height: 0; border-radius: 50%; background: none }
.signpost:hover button:enabled { background: #ffffff26; box-shadow: 0 0 0 2px #ffffffb3 }
.signpost:has([aria-pressed="true"]) .name { background: #f3efe0; color: #14201f }
.beckoning { box-shadow: 0 0 0 2px #ffffffd9 }

@media (prefers-reduced-motion: no-preference) {
  .beckoning::after { content: ""; position: absolute; inset: 0; border: 3px solid #fff; border-radius: 50%; animation: beckon 1.8s ease-out infinite }
}

@keyframes beckon { to { transform: scale(1.55); opacity: 0 } }

/* Moving water redraws the hill in every frame, so it rests while the player is thinking. */
.stage { --water: paused }
.flowing { --water: running }
