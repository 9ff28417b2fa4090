.bed-notice { padding-block: 0.75rem; border-top: 1px solid var(--border) }
.bed-notice h3 { margin: 0; font-family: var(--font-heading) }
.bed-notice p { margin: 0; font-size: 0.875rem }
.bed-notice .row { --gap: 0.125rem; flex-wrap: nowrap }
