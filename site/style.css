@import "stet/look";

@palette { color: #e0372d }

main { display: grid; grid-template-rows: minmax(0, 1fr) auto; height: 100dvh }

.lot { position: relative; overflow: hidden }
.lot canvas { position: absolute; inset: 0; width: 100%; height: 100% }
.lot h1 { position: absolute; margin: 1rem }
