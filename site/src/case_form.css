form { --map-height: 14rem; max-width: none }
[role=status]:empty { position: absolute }
.choices { display: flex; flex-flow: row wrap; gap: 0.5rem 1rem; margin: 0; padding: 0; border: 0 }
.choices label { display: flex; align-items: center; gap: 0.35rem; cursor: pointer }
