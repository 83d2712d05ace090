.share-bar { display: flex; gap: 2px; overflow: hidden; border-radius: 8px; font-size: 0.8rem; font-weight: 600; line-height: 36px; text-align: center }

.share-bar span {
  flex-basis: 0;
  overflow: hidden;
  background: repeating-linear-gradient(135deg, var(--accent) 0 5px, var(--muted) 5px 10px);
  text-overflow: ellipsis;
  white-space: nowrap;
}

.share-bar [data-tenant] { background: var(--tenant); color: white }

.minimum { margin: 0 }

@media (max-width: 640px) { .share-bar { height: 20px; font-size: 0 } }
