/* SliderWithField says why. Firefox has no such rule. */
.unentered:has(:global(input:focus:not([type="range"]))) :global(input)::-webkit-slider-thumb {
  pointer-events: none;
}
