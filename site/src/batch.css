.amount { white-space: nowrap; }
.differs { color: var(--tone); font-weight: 700; }
