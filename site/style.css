@import "stet/look";

@palette { color: #3d7338; gray: warm }

:root { --font-heading: "Iowan Old Style", "Palatino Linotype", Palatino, Georgia, serif }

.brand { font-family: var(--font-heading) }
.doorway { max-width: 28rem; padding-top: 10vh }
.doorway > .brand { justify-content: center; font-size: 1.3rem }
.short-form { max-width: 28rem }

.sign-in { width: 100%; max-width: 24rem; margin-inline: auto }
.signed-out { visibility: hidden }
.sign-in-again { width: 26rem; border: 0; background: none; box-shadow: none }
.sign-in-again[open] { display: grid; gap: 1rem }
.sign-in-again > .row { order: -1 }
.sign-in-again::backdrop { background: var(--background) }
fieldset[name=code] { display: contents }

.back-link { display: inline-flex; align-items: center; gap: .35em; color: var(--muted-foreground); text-decoration: none }
.field-pair { display: grid; grid-template-columns: 1fr 1fr; gap: 1rem; align-items: start }
fieldset.plain { display: grid; gap: 1rem; min-width: 0; margin: 0; padding: 0; border: 0 }
.frost-date > div { display: grid; grid-template-columns: 1fr 4.5rem; gap: .5rem }
.months { display: grid; grid-template-columns: repeat(auto-fill, minmax(4.2rem, 1fr)); gap: .5rem }
