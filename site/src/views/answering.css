.answers { display: grid; gap: 0.3rem; justify-items: start; }
small { display: block; color: var(--muted-foreground); font-size: 0.76rem; }
.choices { display: inline-flex; gap: 2px; padding: 2px; border-radius: 0.5rem; background: var(--wash); }
button { width: auto; padding: 0.25rem 0.45rem; border-radius: 0.4rem; color: var(--foreground); font-size: 0.78rem; white-space: nowrap; }
button[aria-pressed="true"] { background: var(--sheet); box-shadow: 0 0 0 1px var(--seen); }
button[aria-pressed="true"][data-reply="booked"] { background: var(--booked); color: var(--sheet); box-shadow: none; }
button[aria-pressed="true"][data-reply="declined"] { background: var(--declined); color: var(--sheet); box-shadow: none; }
p { max-width: 13rem; margin: 0.2rem 0 0; color: var(--primary-text); font-size: 0.8rem; font-weight: 600; white-space: normal; }
.later { color: var(--booked); }

@media (width < 24rem) {
  .choices { flex-wrap: wrap; }
}
