/* When the page's length changes, neither a new scrollbar nor the browser may shift the buttons. */
:global(:root) { overflow-y: scroll; overflow-anchor: none }

/* What's above the buttons has a fixed height, and scrolls if it needs more. The padding keeps a
   focus ring from being cut off. */
:global(.opponent), :global(.notice) { height: var(--remark-room) }
:global(.opponent > div), :global(.notice) { overflow-y: auto }
:global(.business) { height: var(--choices-room); margin: -.4rem -.4rem 0; padding: .4rem; overflow-y: auto }
:global(.business.over) { height: auto; min-height: var(--choices-room); overflow: visible }

/* The six heights below are measured. --remark-room holds the longest remark, and --choices-room a
   note and three of the wordiest choices, each where its rule gives them the least width.

   If you reword a remark, a choice or a note, or restyle one, measure them again:

       stet eval site/src/views/steady.stet --for 10m 'room_needed()'

   That gives the least height for each, in rem, under the names that they have here. Leave a
   little over, since fonts differ. --remark-room also has to hold his portrait, or the notice. */
:global(.turn) { container-type: inline-size }

/* Beside the board */
.steady { --remark-room: 8.2rem }
:global(.business) { --choices-room: 26.5rem }

/* Beside the board, in a wide column */
@container (width >= 20rem) { :global(.business) { --choices-room: 23rem } }

@media (width < 46rem) {
  /* On a phone */
  .steady { --remark-room: 3.7rem }
  :global(.business) { --choices-room: 22.3rem }

  /* On a wide phone */
  @container (width >= 20.4rem) { :global(.business) { --choices-room: 20.1rem } }
}
