/*
 * Every layout, by name. A style sheet says which one a block is for by `@variant NAME`, and the
 * build puts the query in its place. The comments are in pixels, as README.md is, at 16 to a rem.
 *
 * With no variant, the desk stands beside the ring at its full size. Layouts overlap, and then a
 * sheet's later block wins.
 *
 *   high \ wide    under 560   560 to 699   700 to 959    960 and over
 *   under 512      phone       sideways     sideways      (no variant)
 *   512 to 767     phone       phone        mid-beside    wide
 *   768 and over   phone       phone        mid-stacked   wide
 */

/* Under 960 wide. The ring and the desk share the first screen, and the record is one column. */
@custom-variant narrow (@media (width < 60rem));

/* Narrow, or 512 to 703 high. The desk is drawn small, so that all three choices fit with the ring. */
@custom-variant compact {
  @media (width < 60rem), (32rem <= height < 44rem) { @slot; }
}

/*
 * Under 700 wide, or narrow and under 512 high. The back of the ring may be cropped, and a cue says
 * what lies below. README.md's 390 by 664, 390 by 800 and 844 by 390 are all phones.
 */
@custom-variant phone {
  @media (width < 43.75rem), (width < 60rem) and (height < 32rem) { @slot; }
}

/* A phone under 360 wide, where the title has barely room for one line. */
@custom-variant tiny-phone (@media (width < 22.5rem));

/* An upright phone, under 560 wide and 736 high, such as 390 by 664. The narrator may make way. */
@custom-variant short-phone (@media (width < 35rem) and (height < 46rem));

/* A phone at least 560 wide and under 512 high, such as 844 by 390. The desk is beside the ring. */
@custom-variant sideways (@media (35rem <= width < 60rem) and (height < 32rem));

/*
 * At least 700 by 512, so the ring shows its whole height, with the twist. This has every one of
 * README.md's windows "of at least 700 by 600". Each window is either mid-sized or wide.
 */
@custom-variant window (@media (width >= 43.75rem) and (height >= 32rem));

/* A window under 960 wide. */
@custom-variant mid (@media (43.75rem <= width < 60rem) and (height >= 32rem));

/* A mid-sized window under 768 high, which has the desk beside the ring. */
@custom-variant mid-beside (@media (43.75rem <= width < 60rem) and (32rem <= height < 48rem));

/* A mid-sized window at least 768 high, which has the desk under the ring. */
@custom-variant mid-stacked (@media (43.75rem <= width < 60rem) and (height >= 48rem));

/* A window at least 960 wide. The desk is beside the ring, and ends on the first screen. */
@custom-variant wide (@media (width >= 60rem) and (height >= 32rem));

/* At least 1152 wide, where the shelf's five bays stand side by side. */
@custom-variant wide-shelf (@media (width >= 72rem));

/* The ring's stage is under 704 wide, on any screen. The ring's sides are cropped. */
@custom-variant small-stage (@container (width < 44rem));
