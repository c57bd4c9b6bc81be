@import "stet/look";

/* The build works out the page's colors from this one. `stet doc PAGE-PARTS.look` has the other settings, and the classes. */
@palette { color: #2a5bd7 }
.chart canvas { width: 840px }
.chart { display: grid } .chart canvas { grid-area: 1 / 1 }
