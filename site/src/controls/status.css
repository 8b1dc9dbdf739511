p { margin: 0; font: 1.2rem/1.3 var(--font-heading); text-align: center; }

@media (max-height: 500px) and (min-width: 621px) {
  p { font-size: 1rem; }
}

@media (max-width: 620px) {
  p { display: grid; align-items: center; min-height: 2.6em; font-size: 1.05rem; }
}

/* Room is kept for the longest entry, so that Next stays under a finger from move to move. */
:global(.looking-back) p { display: grid; align-items: center; min-height: 2.6em; }

@media (max-width: 620px) {
  :global(.looking-back) p { min-height: 3.9em; font-size: 1rem; }
}

@media (max-height: 500px) and (min-width: 480px) {
  :global(.looking-back) p { min-height: 1.3em; font-size: 0.9rem; }
}
