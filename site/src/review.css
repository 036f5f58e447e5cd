.review { width: 38rem }
.approved { gap: 0.5rem 1.25rem; font-weight: 600 }
.approved:empty { display: none }
.review-again > small { white-space: normal }
