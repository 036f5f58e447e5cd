.kind, .soil { display: inline-flex; align-items: center; gap: 0.4em; white-space: nowrap }
.kind { color: var(--tone); font-weight: 600 }

.swatch { flex: none; width: 1.15em; height: 1.15em; border-radius: 0.25em; box-shadow: inset 0 0 0 1px #0003 }
.topsoil { background: repeating-linear-gradient(90deg, #0000 0 3px, #8fae5d 3px 4px) 0 0 / 100% 35% no-repeat #4b3623 }
.clay { background: repeating-linear-gradient(#0000 0 3px, #0004 3px 4px) #bf6a45 }
.sand { background: radial-gradient(#0007 0.7px, #0000 1.2px) 0 0 / 4px 4px #e6c570 }
.silt { background: repeating-linear-gradient(135deg, #0000 0 3px, #fff7 3px 4px) #7f8c74 }
.rock { background: conic-gradient(#0003 25%, #0000 0 50%, #0003 0 75%, #0000 0) 0 0 / 8px 8px #a9b0b8 }
.made_ground {
  background:
    repeating-linear-gradient(45deg, #0000 0 4px, #fff8 4px 5px),
    repeating-linear-gradient(135deg, #0000 0 4px, #fff8 4px 5px) #77607a;
}

.route { color: var(--tone); text-decoration: none }
.route:hover { text-decoration: underline }
.waiting { color: var(--fill); background: color-mix(in srgb, var(--fill) 12%, transparent) }
