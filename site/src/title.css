.title {
  display: grid;
  justify-items: center;
  gap: 2vh;
  padding: 6vh 20px 0;
  text-align: center;
}

/* The letters are striped like the rows of a fold. */
h1 {
  margin: 0;
  background: linear-gradient(#3fe0c0 32%, #ffe14d 0 48%, #ffa63c 0 62%, #ff6a4d 0 73%, #ff4f9a 0);
  background-clip: text;
  color: transparent;
  filter: drop-shadow(0 4px 0 #24123f);
  font-size: min(12vw, 13vh);
  font-weight: 800;
  line-height: 1.05;
}

p {
  max-width: 38rem;
  margin: 0;
  font-size: clamp(0.9rem, 2.4vh, 1.2rem);
  text-wrap: balance;
  text-shadow: 0 1px 6px #14123f;
}

button {
  min-width: 7rem;
  height: 2.8rem;
  font-size: 1.1rem;
}
