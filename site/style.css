@import "stet/look";

@palette { color: #d9a531; gray: warm }

:root { --radius: 4px; --font-size: 14px; --font-sans: "Iowan Old Style", Palatino, Georgia, serif; --font-heading: var(--font-sans); }

html, body { height: 100%; margin: 0; overflow: hidden; }
main { position: fixed; inset: 0; display: grid; }

.map { position: relative; overflow: hidden; background: #e9d8ab; }
.map canvas { position: absolute; inset: 0; width: 100%; height: 100%; touch-action: none; }

.label {
  position: absolute; translate: -50% 0; width: auto; min-height: 0; padding: 0 6px;
  border: 1px solid #33271f80; border-radius: 3px; background: #fbf3dfe6; color: #33271f;
  font-size: 12px; font-weight: 600; line-height: 16px; white-space: nowrap; user-select: none;
}
.label[aria-pressed="true"] { background: #33271f; color: #ffd873; }

.no-gpu { position: absolute; inset: 0; display: grid; place-content: center; color: #33271f; font-size: 1.3rem; }
