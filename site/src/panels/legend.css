.legend { flex: 1; font-size: 0.88rem }
ul { display: flex; flex-wrap: wrap; gap: 2px 16px; margin: 0; padding: 0; list-style: none }
li { display: flex; align-items: center; gap: 6px; margin: 0 }
p { margin: 4px 0 0; color: var(--dim); line-height: 1.3 }

.box { width: 14px; height: 14px; background: #55c8f5; border-radius: 3px }
.round { border-radius: 50% }
.hollow { background: none; border: 1.5px dashed #c5cfe6 }
.diamond { width: 9px; height: 9px; background: var(--alarm); rotate: 45deg }
.dashes { width: 20px; border-top: 3px dashed }
.red { color: var(--alarm) }
.yellow { color: var(--crew) }
