/* A child who's been caught hops down from the arch. */
.seated { animation: take-seat 350ms ease-out; }

@keyframes take-seat {
  from { transform: translate(var(--x), calc(var(--y) - var(--radius) * var(--squash) / 0.66)) scale(var(--scale)); }
}
