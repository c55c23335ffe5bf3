# Each line names a group, and is indented further than the group that it's in.
shellfish
  bivalve
    mussel
      mytilus_planulatus   # blue mussel
      perna_canaliculus    # green-lipped mussel
    paphies
      paphies_australis        # pipi
      paphies_subtriangulata   # tuatua
  gastropod
    limpet
      cellana_radians
    pāua
      haliotis_iris
  sea_urchin
vertebrate
  fish
    snapper
    barracouta
  bird
    petrel
    penguin
  seal
