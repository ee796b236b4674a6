path { fill: none; stroke-linecap: round; stroke-linejoin: round }

.ball { stroke: #dfe8ff; stroke-width: 2 }
.specks { stroke: #dfe8ff; stroke-width: 3; opacity: .4 }
.grid { stroke: #dfe8ff }
.grid .near { stroke-width: 1.5; opacity: .55 }
.grid .far { stroke-dasharray: 2 7; opacity: .3 }

.spoke { fill: var(--axis) }
.spoke path { stroke: var(--axis); stroke-width: 2 }
.spoke.behind path { stroke-width: 1.5; stroke-dasharray: 4 7; opacity: .7 }
.spoke.active path { stroke-width: 4; opacity: 1 }

.arrow { stroke: #fff; fill: #fff }
.shaft { stroke-width: 7 }
.head { fill: inherit; stroke-width: 3 }

.fan { fill: var(--axis); opacity: .2 }
.curl { fill: var(--axis); stroke: var(--axis); stroke-width: 3 }
.trail { stroke: var(--axis); stroke-width: 5 }
.trail .far { stroke-width: 3.5; opacity: .65 }

.imagined { fill: var(--wrong); stroke: var(--wrong) }
.imagined .shaft { stroke-width: 5; stroke-dasharray: 6 11 }
.imagined .trail { stroke: inherit; stroke-dasharray: 1 11 }
