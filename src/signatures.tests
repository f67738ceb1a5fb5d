import ./question { HelperAccount }

test of_author {
  :helper(HelperAccount { id: "bo", name: "Bo" }) => "Bo (helper)"
  :named_claimant("Ann Lee")                      => "Ann Lee"
  :named_claimant("Bo (Helper)")                  => "Bo (Helper) (claimant)"
  :unnamed_claimant                               => "the claimant"
}
