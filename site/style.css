@import "stet/look";

/* The build works out the page's colors from this one. `stet doc PAGE-PARTS.look` has the other settings, and the classes. */
@palette { color: #2f6b62; gray: warm }

:root { --radius: 0.75rem }

/* The frame. Claimants and helpers get larger text in a single column. */
.brand-mark {
  display: inline-grid; place-items: center; flex: none; width: 1.9rem; height: 1.9rem;
  border-radius: 50% 50% 50% 0.25rem; background: var(--primary); color: var(--primary-foreground);
  font-weight: 700;
}
.own-account { display: flex; align-items: center; gap: 0.5rem; color: inherit; text-decoration: none }
.reading { max-width: 34rem }
.doorway { padding-top: 8vh }
.doorway .brand { display: flex; justify-content: center; align-items: center; gap: 0.6rem; font-size: 1.25rem; font-weight: 600 }


/* Signing in. */
.sign-in { width: 100%; max-width: 24rem; margin-inline: auto }
.signed-out { visibility: hidden }
.sign-in-again { width: 26rem; border: 0; background: none; box-shadow: none }
.sign-in-again[open] { display: grid; gap: 1rem }
.sign-in-again > .row { order: -1 }
.sign-in-again::backdrop { background: var(--background) }
fieldset[name=code] { display: contents }
