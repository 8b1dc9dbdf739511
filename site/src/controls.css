.controls { display: grid; gap: 10px; justify-items: center; padding: 0 16px 16px; background: var(--earth); color: #fff1dc; }
.choices { display: flex; justify-content: center; gap: 10px; width: 100%; min-height: 58px; }

.choice {
  height: auto;
  padding: 6px 18px;
  border: 0;
  background: var(--paper);
  color: var(--ebony);
  font-size: 1rem;
  font-weight: 600;
}

.choice:hover:enabled { background: #fff; }
.choice:focus-visible { outline: 3px solid #fff; outline-offset: 2px; }
.bump { background: var(--gold); }
.bump:hover:enabled { background: #ffcd5c; }
.choice:disabled { background: #ffffff14; color: #e2c4aa; opacity: 1; box-shadow: none; }

[role="status"] { margin: 0; font: 1.2rem/1.3 var(--font-heading); text-align: center; }
.choice small { display: block; color: inherit; font-size: 0.78rem; font-weight: 400; line-height: 1.2; }
