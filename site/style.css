@import "stet/look";
@palette { color: #f2b441; gray: warm }

:root { --radius: 10px; --font-heading: "Iowan Old Style", Palatino, Georgia, serif; }
html, body { margin: 0; background: #17120e; }

main { display: grid; height: 100dvh; }

.dairy { position: relative; min-width: 0; }
.dairy canvas { position: absolute; width: 100%; height: 100%; touch-action: none; cursor: crosshair; }
.dairy .alert { position: absolute; inset: 40% 2rem auto; }

.tools {
  position: absolute;
  inset: auto 0 0.75rem;
  display: flex;
  gap: 0.25rem;
  width: fit-content;
  margin: auto;
  padding: 0.3rem;
  border-radius: 14px;
  background: #17120ee0;
  box-shadow: 0 4px 18px #0008;
}
.tools button { min-height: 2.6rem; border: 0; background: none; box-shadow: none; }
.tools button:hover:enabled { background: #ffffff18; }
.tools button[aria-pressed="true"]:enabled { background: #f2b441; color: #241705; }
