// A dose from each of a hill's sinkholes, followed to its end through one network.
import ./flow { Flow, trace }
import ./hill { Hill }
import ./network { Network }
import ./water { Dosing }

pub type Traces {
  pub readonly hill: Hill,
  pub readonly network: Network,
  pub readonly flows: List<Flow>,
}
  claim @flows.size == @hill.sinkholes.size
  claim every i, flow in @flows {
    flow.is_settled()
      and flow.dosing
        == Dosing { hill: @hill, network: @network, sinkhole: @hill.sinkholes[i].spot }
  }

pub fn Traces.new(hill: Hill, network: Network) -> Traces {
  claim result.hill == hill and result.network == network

  Traces { hill, network, flows: hill.sinkholes.map(it => trace(hill, network, it.spot)) }
}
