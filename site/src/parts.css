.banner-art {
  display: grid;
  align-items: center;
  min-height: 7.5rem;
  padding: 1.25rem 22% 1.25rem 1.75rem;
  border-radius: var(--radius);
  background-image:
    radial-gradient(circle at 92% 115%, #ffffff24 0 6.5rem, transparent 6.55rem),
    radial-gradient(circle at 100% 0, #ffffff1a 0 5rem, transparent 5.05rem);
  color: white;
  font-size: 1.35rem;
  font-weight: 650;
  line-height: 1.25;
  overflow-wrap: anywhere;
}

.swatch { display: inline-block; flex: none; width: 0.75rem; height: 0.75rem; border-radius: 0.2rem }
.date { white-space: nowrap }
