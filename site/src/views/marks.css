.mark,
.mark > * {
  position: absolute;
  pointer-events: none;
}

/* Each part is invisible once its animation has ended. */
.mark > * {
  opacity: 0;
}

.beak {
  bottom: 0;
  width: 84px;
  max-width: none;
  overflow: visible;
  animation: strike 0.3s ease-in;
}

.morsel {
  width: 52px;
  translate: -50% -50%;
  filter: drop-shadow(0 0 6px #fff6d0);
  animation: lift 0.55s ease-out;
}

.dent {
  width: 44px;
  height: 44px;
  border: 3px solid var(--wrong);
  border-radius: 50%;
  translate: -50% -50%;
  animation: ripple 0.5s ease-out;
}

.cost {
  padding: 0 0.5em;
  border-radius: 1em;
  background: var(--wrong);
  color: #240805;
  white-space: nowrap;
  translate: -50% -170%;
  animation: rise 0.9s ease-out;
}

@keyframes strike {
  0%, 35% { opacity: 1; translate: 0 0; }
  100% { opacity: 0; translate: 50px -60px; }
}

@keyframes lift {
  0% { opacity: 1; }
  55% { opacity: 1; scale: 1.9; }
  100% { opacity: 0; scale: 1.2; translate: 30% -150%; }
}

@keyframes ripple {
  from { opacity: 1; scale: 0.3; }
}

@keyframes rise {
  0% { opacity: 1; translate: -50% -110%; }
  70% { opacity: 1; }
}

@media (prefers-reduced-motion: reduce) {
  .beak { display: none; }
}
