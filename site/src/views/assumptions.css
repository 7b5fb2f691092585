section.panel {
  grid-template-columns: repeat(auto-fit, minmax(13rem, 1fr));
  gap: 1rem 2rem;
  padding-block: 1rem;
}

.title { display: flex; justify-content: space-between }
.title, .switch { font-weight: 600 }
.switch { margin-bottom: 0.5rem }
input[type="range"] { width: 100%; margin: 0 }
