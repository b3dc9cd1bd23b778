import ../rules/boat { Rig }

// A boat that's heading left, with the middle of its waterline at the origin. It fits in 100 units
// by 90. Set --hull and --sail to color it.
pub view BoatShape(rig: Rig) {
  match rig {
    :skiff => {
      <path class="spar" d="M-8-8V-56"/>
      <path class="sail" d="M-5-54Q14-38 24-14H-5Z"/>
      <path class="hull" d="M-30-12Q0-7 27-10Q25 0 19 3H-17Q-26-2-30-12Z"/>
    }
    :sloop => {
      <path class="spar" d="M-4-8V-78"/>
      <path class="sail" d="M-1-76Q22-50 33-17H-1ZM-7-68Q-26-44-37-17H-7Z"/>
      <path class="hull" d="M-42-14Q0-9 38-12Q35-1 28 3H-24Q-36-3-42-14Z"/>
    }
    :trawler => {
      <path class="spar" d="M20-12V-70M20-28L44-54M-12-46V-64"/>
      <path class="hull" d="M1-30V-54H11V-30Z"/>
      <path class="sail" d="M-27-14L-24-46H-3V-32H15V-14ZM23-66L42-54L23-34Z"/>
      <path class="hull" d="M-21-41h6v8h-6ZM-12-41h6v8h-6Z"/>
      <path class="hull" d="M-47-24Q-14-14 45-16Q44-2 37 3H-30Q-42-6-47-24Z"/>
    }
    :schooner => {
      <path class="spar" d="M-17-10V-80M14-10V-88M-36-14L-50-20"/>
      <path class="sail" d="M-20-74Q-38-48-48-22L-20-18ZM-14-62L8-76Q13-46 11-18H-14Z"/>
      <path class="sail" d="M17-68L40-85Q49-50 48-18H17Z"/>
      <path class="hull" d="M-44-16Q0-10 48-15Q45-2 37 3H-27Q-38-4-44-16Z"/>
    }
  }
}
