@import "stet/look";

@palette { color: #4f46e5 }

.sign-in { width: 100%; max-width: 24rem; margin-inline: auto }
.signed-out { visibility: hidden }
.sign-in-again { width: 26rem; border: 0; background: none; box-shadow: none }
.sign-in-again[open] { display: grid; gap: 1rem }
.sign-in-again > .row { order: -1 }
.sign-in-again::backdrop { background: var(--background) }
fieldset[name=code] { display: contents }

.lobby { padding-top: 12vh }
.lobby > hgroup { text-align: center }
.lobby .brand { display: inline-flex; align-items: center; gap: .5rem; font-size: 1.5rem; font-weight: 650; color: var(--primary-text) }
.short-form { max-width: 32rem }
