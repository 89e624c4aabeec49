.head { display: block; width: 100%; max-width: 23rem; margin-inline: auto; user-select: none }
@media (max-width: 52rem) { .head { max-width: 16rem } }
.mini-head { width: 2rem; height: 2.25rem; flex: none }

.skin { fill: var(--accent) }
.caption { font-size: 8px; fill: var(--muted-foreground) }
.side { font-size: 10px }
.hair { fill: var(--hair); stroke: var(--background); stroke-width: 3.5; transition: fill .15s }
.mini-head .hair { stroke-width: 8 }
.braid { fill: #fff; opacity: .28 }

.tone-apprentice { --hair: var(--apprentice) }
.tone-apprentice .braid { opacity: .45 }
.tone-senior { --hair: var(--senior) }
.tone-bare { --hair: var(--accent) }
.tone-plain { --hair: light-dark(#b9aca6, #57504d) }
.tone-chosen { --hair: light-dark(#4a3630, #97786b) }
.tone-weak { --hair: #c8552f }

.tag circle { fill: var(--background) }
.tag text { font-size: 14px; font-weight: 650; text-anchor: middle; dominant-baseline: central; fill: var(--foreground) }
.tag .long { font-size: 9px }
.ringed circle { fill: var(--foreground); stroke: var(--background); stroke-width: 3 }
.ringed text { fill: var(--background) }

.pickable .zone { cursor: pointer; touch-action: manipulation }
.pickable .zone:hover { filter: brightness(1.06) }
