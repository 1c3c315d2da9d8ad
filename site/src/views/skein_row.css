.skein {
  display: grid;
  grid-template: "name hank actions" auto "name shares shares" auto / 6rem minmax(0, 1fr) minmax(11.2rem, max-content);
  gap: 0.15rem 0.6rem;
  align-items: center;
  margin: 0;
}

.name { grid-area: name; display: grid }
.shares { grid-area: shares; display: flex; flex-wrap: wrap; column-gap: 0.8rem }
.actions { grid-area: actions; display: flex; gap: 0.3rem }

/* The dashed outline is the skein as it was new. */
.hank { grid-area: hank; position: relative; display: flex; height: 1.15rem; border-radius: 1rem; outline: var(--stitch-line); outline-offset: -1.5px }

.hank span {
  z-index: 1;
  border-radius: 1rem;
  background-image:
    linear-gradient(#fff4, transparent 45%, #0003),
    repeating-linear-gradient(160deg, #fff3 0 1px, transparent 1px 3px, #0003 3px 4px);
}

.free { opacity: 0.35 }

/* A sealed skein still has its paper band. */
.sealed::after {
  content: "";
  position: absolute;
  z-index: 2;
  inset: -2px auto -2px 14%;
  width: 1.5rem;
  border-radius: 2px;
  background: linear-gradient(90deg, #2a2320 15%, #c9a24a 15% 24%, #2a2320 24% 76%, #c9a24a 76% 85%, #2a2320 85%);
}

@media (width < 36rem) {
  .skein { grid-template: "name actions" "hank hank" "shares shares" / minmax(0, 1fr) minmax(11.2rem, max-content); row-gap: 0.3rem }
}
