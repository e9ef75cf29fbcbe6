.outlook { display: grid; gap: 4px; padding: 0 16px 6px; }
p { display: flex; flex-wrap: wrap; gap: 0 16px; color: var(--muted-foreground); font-size: 0.8rem; }
b { margin-right: auto; color: var(--foreground); font-weight: 500; }

.key::before {
  content: "";
  display: inline-block;
  width: 20px;
  margin-right: 6px;
  border-top: 2px dashed #ffc764;
  vertical-align: middle;
}

.key.before_work::before { border-top: 2px solid #ffffff66; }
.night { fill: #05061c; opacity: 0.35; }
.now { stroke: #fff6e4aa; vector-effect: non-scaling-stroke; }
